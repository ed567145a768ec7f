#!/usr/bin/env python3
"""Runs process.sh with the real taskset and OpenMP, and checks where the threads really may run."""
import ctypes.util
import json
import os
import shutil
import subprocess
import sys
from itertools import product
from pathlib import Path

SHOW_THREADS = Path(__file__).resolve().parent.parent / "fixtures" / "show_threads.py"
CORES = {0, 1, 2, 3}
KINDS = ["own", "own_with_openmp", "openmp"]
# What a profile or a module might have set for other programs.
PRESETS = [{}, {"OMP_NUM_THREADS": "9"}, {"OMP_PROC_BIND": "master"}, {"OMP_PLACES": "threads(1)"},
           {"GOMP_CPU_AFFINITY": "0"}]
# These change what some tools say the number of cores is.
COUNT_PRESETS = [{}, {"OMP_NUM_THREADS": "1"}, {"OMP_THREAD_LIMIT": "1"}]


def write_kit(name, numbering, processes, threads, cores_per_group=2):
    machine = {"count": 1, "memory_groups": 2, "cores_per_group": cores_per_group,
               "gib_per_group": 9, "core_numbering": numbering}
    queue = {"name": "all", "machine": "this", "time_limit_hours": 1, "price_per_core_hour": 1}
    cluster = {"name": "here", "scheduler": "slurm", "charge_unit": "SU",
               "machines": {"this": machine}, "queues": [queue]}
    computation = {"name": "run", "command": [sys.executable, str(SHOW_THREADS), str(threads)],
                   "processes": processes, "threads_per_process": threads, "gib_per_process": 1,
                   "hours": 1}
    Path("cluster").write_text(json.dumps(cluster))
    Path("computation").write_text(json.dumps(computation))
    subprocess.check_output([os.environ["PROGRAM"], "computation", "cluster", "--out", name])
    return Path(name, "here")


def start_process(kit, rank, kind, preset, launcher=()):
    env = {"PATH": os.environ["PATH"], "SLURM_PROCID": str(rank), "KIND": kind, **preset}
    command = [*launcher, "sh", kit / "process.sh", "1", "1"]
    return subprocess.run(command, env=env, capture_output=True, text=True)


def run_process(kit, rank, kind, preset):
    """Returns the cores that each of a process's threads may run on."""
    result = start_process(kit, rank, kind, preset)
    assert result.returncode == 0, result
    return json.loads(result.stdout)


def check_threads(kit, processes, threads, kind, preset):
    """Every thread can run at once on a core of its own, and no process can take another's."""
    by_process = [run_process(kit, rank, kind, preset) for rank in range(processes)]
    case = (kit, kind, preset, by_process)
    taken = set()
    for allowed in by_process:
        assert len(allowed) == threads, case
        assert any(len(set(choice)) == threads for choice in product(*allowed)), case
        cores = set().union(*allowed)
        assert len(cores) == threads and not cores & taken, case
        taken |= cores


def check_half_missing():
    """The machine is described with twice the cores that it has, and one process needs them all."""
    real = os.cpu_count()
    kit = write_kit("doubled", "blocks", 1, 2 * real, cores_per_group=real)
    result = start_process(kit, 0, "own", {})
    assert (result.returncode, result.stdout) == (1, ""), result
    assert f"rank 0 can't have all of its cores, 0-{2 * real - 1}\n" in result.stderr, result


def obtainable_cores():
    """Returns the cores that the system would give us, which may be more than we started on."""
    before = os.sched_getaffinity(0)
    os.sched_setaffinity(0, range(4 * os.cpu_count()))
    cores = os.sched_getaffinity(0)
    os.sched_setaffinity(0, before)
    return cores


def expand(core_list):
    ends = [part.split("-") for part in core_list.split(",")]
    return {core for pair in ends for core in range(int(pair[0]), int(pair[-1]) + 1)}


def check_all_or_none(kit, threads):
    """Wherever it's started, a process runs on all of its row's cores, or fails if any is missing."""
    obtainable = obtainable_cores()
    rows = [row.split("\t") for row in (kit / "core-map.tsv").read_text().splitlines()[1:]]
    # A large machine has many rows, so we take one for each number of missing cores.
    samples = {len(expand(cores) - obtainable): (rank, cores) for rank, _, _, cores in rows}
    launchers = [[], ["taskset", "-c", "0"], ["taskset", "-c", "2-3"]]
    for (rank, cores), launcher, preset in product(samples.values(), launchers, COUNT_PRESETS):
        result = start_process(kit, rank, "own", preset, launcher)
        case = (rank, cores, preset, result)
        if expand(cores) <= obtainable:
            assert (result.returncode, result.stderr) == (0, ""), case
            assert json.loads(result.stdout) == [sorted(expand(cores))] * threads, case
        else:
            assert (result.returncode, result.stdout) == (1, ""), case
            assert f"rank {rank} can't have all of its cores, {cores}\n" in result.stderr, case


def check_missing_cores():
    """Half of the described cores are missing, so a process lacks none, some or all of its own."""
    real = os.cpu_count()
    for numbering, threads in product(["blocks", "interleaved"], [1, 2, real - 1, real, real + 1]):
        processes = 2 * (real // threads) or 1
        kit = write_kit(f"missing-{numbering}-{threads}", numbering, processes, threads, real)
        check_all_or_none(kit, threads)


def main():
    if not (shutil.which("taskset") and ctypes.util.find_library("gomp")
            and CORES <= os.sched_getaffinity(0)):
        Path(os.environ["SKIP_FILE"]).write_text("needs taskset, libgomp and cores 0 to 3")
        return

    shapes = [(1, 4), (1, 3), (2, 2), (3, 1)]
    for numbering, (processes, threads) in product(["blocks", "interleaved"], shapes):
        kit = write_kit(f"{numbering}-{processes}x{threads}", numbering, processes, threads)
        for kind, preset in product(KINDS, PRESETS):
            check_threads(kit, processes, threads, kind, preset)
    check_missing_cores()
    check_half_missing()


main()
