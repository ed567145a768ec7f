#!/usr/bin/env python3
"""Runs process.sh with the real taskset and OpenMP, and checks where the threads really may run."""
import ctypes.util
import json
import os
import shutil
import subprocess
import sys
from itertools import product
from pathlib import Path

SHOW_THREADS = Path(__file__).resolve().parent.parent / "fixtures" / "show_threads.py"
CORES = {0, 1, 2, 3}
KINDS = ["own", "own_with_openmp", "openmp"]
# What a profile or a module might have set for other programs.
PRESETS = [{}, {"OMP_NUM_THREADS": "9"}, {"OMP_PROC_BIND": "master"}, {"OMP_PLACES": "threads(1)"},
           {"GOMP_CPU_AFFINITY": "0"}]


def write_kit(name, numbering, processes, threads, cores_per_group=2):
    machine = {"count": 1, "memory_groups": 2, "cores_per_group": cores_per_group,
               "gib_per_group": 9, "core_numbering": numbering}
    queue = {"name": "all", "machine": "this", "time_limit_hours": 1, "price_per_core_hour": 1}
    cluster = {"name": "here", "scheduler": "slurm", "charge_unit": "SU",
               "machines": {"this": machine}, "queues": [queue]}
    computation = {"name": "run", "command": [sys.executable, str(SHOW_THREADS), str(threads)],
                   "processes": processes, "threads_per_process": threads, "gib_per_process": 1,
                   "hours": 1}
    Path("cluster").write_text(json.dumps(cluster))
    Path("computation").write_text(json.dumps(computation))
    subprocess.check_output([os.environ["PROGRAM"], "computation", "cluster", "--out", name])
    return Path(name, "here")


def start_process(kit, rank, kind, preset):
    env = {"PATH": os.environ["PATH"], "SLURM_PROCID": str(rank), "KIND": kind, **preset}
    command = ["sh", kit / "process.sh", "1", "1"]
    return subprocess.run(command, env=env, capture_output=True, text=True)


def run_process(kit, rank, kind, preset):
    """Returns the cores that each of a process's threads may run on."""
    result = start_process(kit, rank, kind, preset)
    assert result.returncode == 0, result
    return json.loads(result.stdout)


def check_threads(kit, processes, threads, kind, preset):
    """Every thread can run at once on a core of its own, and no process can take another's."""
    by_process = [run_process(kit, rank, kind, preset) for rank in range(processes)]
    case = (kit, kind, preset, by_process)
    taken = set()
    for allowed in by_process:
        assert len(allowed) == threads, case
        assert any(len(set(choice)) == threads for choice in product(*allowed)), case
        cores = set().union(*allowed)
        assert len(cores) == threads and not cores & taken, case
        taken |= cores


def check_half_missing():
    """The machine is described with twice the cores that it has, and one process needs them all."""
    real = os.cpu_count()
    kit = write_kit("doubled", "blocks", 1, 2 * real, cores_per_group=real)
    result = start_process(kit, 0, "own", {})
    assert (result.returncode, result.stdout) == (1, ""), result
    assert f"rank 0 can't have all of its cores, 0-{2 * real - 1}\n" in result.stderr, result


def main():
    if not (shutil.which("taskset") and ctypes.util.find_library("gomp")
            and CORES <= os.sched_getaffinity(0)):
        Path(os.environ["SKIP_FILE"]).write_text("needs taskset, libgomp and cores 0 to 3")
        return

    shapes = [(1, 4), (1, 3), (2, 2), (3, 1)]
    for numbering, (processes, threads) in product(["blocks", "interleaved"], shapes):
        kit = write_kit(f"{numbering}-{processes}x{threads}", numbering, processes, threads)
        for kind, preset in product(KINDS, PRESETS):
            check_threads(kit, processes, threads, kind, preset)
    check_half_missing()


main()
