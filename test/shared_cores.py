#!/usr/bin/env python3
"""Runs a part's jobs with the real taskset, confined to some cores as a scheduler would confine them."""
import json
import os
import shutil
import subprocess
import sys
from concurrent.futures import ThreadPoolExecutor
from itertools import combinations
from pathlib import Path

FIXTURES = Path(__file__).resolve().parent.parent / "fixtures"
HERE = Path.cwd()
CORES = [0, 1, 2, 3]
# A launcher can start a process anywhere, so ours start them all on the last core.
LAUNCHERS = [f'{name}() {{ taskset -c 3 "{HERE}/bin/{name}" "$@"; }}' for name in ["srun", "mpiexec"]]


def write_kit(scheduler, numbering, cores_per_group, processes, threads, gib=0.1):
    machine = {"count": 9, "memory_groups": 2, "cores_per_group": cores_per_group,
               "gib_per_group": 9, "core_numbering": numbering}
    queue = {"name": "small", "machine": "this", "time_limit_hours": 1, "price_per_core_hour": 1,
             "shared": True}
    # The job's cores are those that it starts with, wherever a setup line moves it.
    setup = [f'PATH="{HERE}/bin:$PATH"', *LAUNCHERS, "taskset -cp 0 $$ > /dev/null"]
    cluster = {"name": "here", "scheduler": scheduler, "charge_unit": "SU", "setup": setup,
               "machines": {"this": machine}, "queues": [queue]}
    command = [sys.executable, str(FIXTURES / "show_threads.py"), str(threads)]
    computation = {"name": "run", "command": command, "processes": processes,
                   "threads_per_process": threads, "gib_per_process": gib, "hours": 1}
    Path("cluster").write_text(json.dumps(cluster))
    Path("computation").write_text(json.dumps(computation))
    name = f"{scheduler}-{numbering}-{cores_per_group}-{processes}x{threads}"
    subprocess.check_output([os.environ["PROGRAM"], "computation", "cluster", "--out", name])
    return HERE / name / "here"


def run_job(kit, given):
    """Returns the exit code, standard error, and the cores that each process's threads may run on."""
    env = {"PATH": os.environ["PATH"], "HOME": HERE, "JOBKIT_DIR": kit, "KIND": "own",
           "SLURM_SUBMIT_DIR": HERE, "SLURM_JOB_NODELIST": "node0",
           "PBS_O_WORKDIR": HERE, "PBS_NODEFILE": HERE / "nodes", "FAKE_RANK_VARIABLE": "PMI_RANK"}
    command = ["taskset", "-c", ",".join(map(str, given)), kit / "job-1.sh"]
    result = subprocess.run(command, env=env, capture_output=True, text=True)
    return result.returncode, result.stderr, [json.loads(line) for line in result.stdout.splitlines()]


def ran_on(*by_process):
    return 0, "", [[cores] * len(cores) for cores in by_process]


def check_order(scheduler):
    assert run_job(write_kit(scheduler, "interleaved", 4, 2, 2), CORES) == ran_on([0, 2], [1, 3])
    assert run_job(write_kit(scheduler, "blocks", 4, 2, 2), CORES) == ran_on([0, 1], [2, 3])
    # Its memory is charged as all four cores, so it may be given them all.
    assert run_job(write_kit(scheduler, "interleaved", 2, 3, 1, gib=5), CORES) == ran_on([0], [2], [1])
    # The description leaves out cores 2 and 3, as it would a core's second hardware thread.
    assert run_job(write_kit(scheduler, "blocks", 1, 1, 1), [1, 2, 3]) == ran_on([1])


def check_every_allocation(kit, processes, threads):
    """A job runs only on cores that it was given, with one for each thread, or else doesn't start."""
    for given in (cores for count in range(1, 5) for cores in combinations(CORES, count)):
        code, errors, by_process = run_job(kit, given)
        case = (kit, given, errors, by_process)
        if len(given) == 4:
            assert (code, by_process) == (1, []) and "would collide" in errors, case
        elif len(given) < processes * threads:
            assert (code, by_process) == (1, []), case
            assert f"which is {processes * threads}, but was given {len(given)}\n" in errors, case
        else:
            assert (code, errors, by_process) == ran_on(*(each[0] for each in by_process)), case
            assert [len(each) for each in by_process] == [threads] * processes, case
            used = {core for each in by_process for core in each[0]}
            assert len(used) == processes * threads and used <= set(given), case


def check_neighbors(kit):
    """Two jobs from one kit run at once, and each keeps to its own cores."""
    with ThreadPoolExecutor() as pool:
        results = list(pool.map(lambda given: run_job(kit, given), [[0, 3], [1, 2]]))
    assert results == [ran_on([0], [3]), ran_on([2], [1])], results


def main():
    if not (shutil.which("taskset") and set(CORES) <= os.sched_getaffinity(0)):
        Path(os.environ["SKIP_FILE"]).write_text("needs taskset and cores 0 to 3")
        return

    Path("nodes").write_text("node0\n")
    Path("bin").mkdir()
    for name, fake in [("srun", "launcher"), ("mpiexec", "launcher"), ("scontrol", "scontrol")]:
        shutil.copy(FIXTURES / "fakes" / fake, HERE / "bin" / name)

    for scheduler, numbering in [("slurm", "blocks"), ("pbs", "interleaved")]:
        check_order(scheduler)
        for processes, threads in [(1, 1), (1, 3), (2, 1)]:
            check_every_allocation(write_kit(scheduler, numbering, 2, processes, threads), processes, threads)
    check_neighbors(write_kit("slurm", "interleaved", 2, 2, 1))


main()
