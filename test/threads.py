#!/usr/bin/env python3
"""Runs process.sh with the real taskset and OpenMP, and checks where the threads really may run."""
import ctypes.util
import json
import os
import shutil
import subprocess
from itertools import product
from pathlib import Path

from harness import expand, real_kit

CORES = {0, 1, 2, 3}
KINDS = ["own", "own_with_openmp", "openmp"]
# What a profile or a module might have set for other programs.
PRESETS = [{}, {"OMP_NUM_THREADS": "9"}, {"OMP_PROC_BIND": "master"}, {"OMP_PLACES": "threads(1)"},
           {"GOMP_CPU_AFFINITY": "0"}]
# These change what some tools say the number of cores is.
COUNT_PRESETS = [{}, {"OMP_NUM_THREADS": "1"}, {"OMP_THREAD_LIMIT": "1"}]


def start_process(kit, rank, kind, preset, launcher=()):
    env = {"PATH": os.environ["PATH"], "SLURM_PROCID": str(rank), "KIND": kind, **preset}
    command = [*launcher, "sh", kit / "process.sh", "1", "1"]
    return subprocess.run(command, env=env, capture_output=True, text=True)


def run_process(kit, rank, kind, preset):
    """Returns the cores that each of a process's threads may run on."""
    result = start_process(kit, rank, kind, preset)
    assert result.returncode == 0, result
    return json.loads(result.stdout)


def check_threads(kit, processes, threads, kind, preset):
    """Every thread can run at once on a core of its own, and no process can take another's."""
    by_process = [run_process(kit, rank, kind, preset) for rank in range(processes)]
    case = ((kit / "core-map.tsv").read_text(), kind, preset, by_process)
    taken = set()
    for allowed in by_process:
        assert len(allowed) == threads, case
        assert any(len(set(choice)) == threads for choice in product(*allowed)), case
        cores = set().union(*allowed)
        assert len(cores) == threads and not cores & taken, case
        taken |= cores


def check_half_missing():
    """The machine is described with twice the cores that it has, and one process needs them all."""
    real = os.cpu_count()
    kit = real_kit(1, 2 * real, numbering="blocks", cores_per_group=real)
    result = start_process(kit, 0, "own", {})
    assert (result.returncode, result.stdout) == (1, ""), result
    assert f"rank 0 can't have all of its cores, 0-{2 * real - 1}\n" in result.stderr, result


def obtainable_cores():
    """Returns the cores that the system would give us, which may be more than we started on."""
    before = os.sched_getaffinity(0)
    os.sched_setaffinity(0, range(4 * os.cpu_count()))
    cores = os.sched_getaffinity(0)
    os.sched_setaffinity(0, before)
    return cores


def check_all_or_none(kit, threads):
    """Wherever it's started, a process runs on all of its row's cores, or fails if any is missing."""
    obtainable = obtainable_cores()
    rows = [row.split("\t") for row in (kit / "core-map.tsv").read_text().splitlines()[1:]]
    # A large machine has many rows, so we take one for each number of missing cores.
    samples = {len(set(expand(cores)) - obtainable): (rank, cores) for rank, _, _, cores in rows}
    launchers = [[], ["taskset", "-c", "0"], ["taskset", "-c", "2-3"]]
    for (rank, cores), launcher, preset in product(samples.values(), launchers, COUNT_PRESETS):
        result = start_process(kit, rank, "own", preset, launcher)
        case = (rank, cores, preset, result)
        if set(expand(cores)) <= obtainable:
            assert (result.returncode, result.stderr) == (0, ""), case
            assert json.loads(result.stdout) == [sorted(expand(cores))] * threads, case
        else:
            assert (result.returncode, result.stdout) == (1, ""), case
            assert f"rank {rank} can't have all of its cores, {cores}\n" in result.stderr, case


def check_missing_cores():
    """Half of the described cores are missing, so a process lacks none, some or all of its own."""
    real = os.cpu_count()
    for numbering, threads in product(["blocks", "interleaved"], [1, 2, real - 1, real, real + 1]):
        processes = 2 * (real // threads) or 1
        kit = real_kit(processes, threads, numbering=numbering, cores_per_group=real)
        check_all_or_none(kit, threads)


def main():
    if not (shutil.which("taskset") and ctypes.util.find_library("gomp")
            and CORES <= os.sched_getaffinity(0)):
        Path(os.environ["SKIP_FILE"]).write_text("needs taskset, libgomp and cores 0 to 3")
        return

    shapes = [(1, 4), (1, 3), (2, 2), (3, 1)]
    for numbering, (processes, threads) in product(["blocks", "interleaved"], shapes):
        kit = real_kit(processes, threads, numbering=numbering, cores_per_group=2)
        for kind, preset in product(KINDS, PRESETS):
            check_threads(kit, processes, threads, kind, preset)
    check_missing_cores()
    check_half_missing()


main()
