#!/usr/bin/env python3
"""Runs process.sh with the real taskset and OpenMP, and checks where the threads really may run."""
import ctypes.util
import json
import os
import shutil
import subprocess
import sys
from pathlib import Path

SHOW_THREADS = Path(__file__).resolve().parent.parent / "fixtures" / "show_threads.py"
CORES = {0, 1, 2, 3}


def write_kit(name, processes, threads):
    machine = {"count": 1, "memory_groups": 2, "cores_per_group": 2, "gib_per_group": 9}
    queue = {"name": "all", "machine": "this", "time_limit_hours": 1, "price_per_core_hour": 1}
    cluster = {"name": "here", "scheduler": "slurm", "charge_unit": "SU",
               "machines": {"this": machine}, "queues": [queue]}
    computation = {"name": "run", "command": [sys.executable, str(SHOW_THREADS), str(threads)],
                   "processes": processes, "threads_per_process": threads, "gib_per_process": 1,
                   "hours": 1}
    Path("cluster").write_text(json.dumps(cluster))
    Path("computation").write_text(json.dumps(computation))
    subprocess.check_output([os.environ["PROGRAM"], "computation", "cluster", "--out", name])
    return Path(name, "here")


def run_process(kit, rank):
    """Returns the cores that each of a process's threads may run on."""
    env = {"PATH": os.environ["PATH"], "SLURM_PROCID": str(rank)}
    return json.loads(subprocess.check_output(["sh", kit / "process.sh", "1", "1"], env=env))


def main():
    if not (shutil.which("taskset") and ctypes.util.find_library("gomp")
            and CORES <= os.sched_getaffinity(0)):
        Path(os.environ["SKIP_FILE"]).write_text("needs taskset, libgomp and cores 0 to 3")
        return

    allowed = run_process(write_kit("kits", 1, 4), 0)
    assert {core for cores in allowed for core in cores} == CORES, allowed


main()
