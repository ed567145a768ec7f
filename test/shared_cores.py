#!/usr/bin/env python3
"""Runs a part's jobs with the real taskset, confined to some cores as a scheduler would confine them."""
import json
import os
import shutil
from concurrent.futures import ThreadPoolExecutor
from functools import partial
from itertools import combinations
from pathlib import Path

from harness import HERE, install_fakes, real_kit, run

CORES = [0, 1, 2, 3]
# A launcher can start a process anywhere, so ours start them all on the last core.
LAUNCHERS = [f'{name}() {{ taskset -c 3 "{HERE}/bin/{name}" "$@"; }}' for name in ["srun", "mpiexec"]]
# The job's cores are those that it starts with, wherever a setup line moves it.
SETUP = [f'PATH="{HERE}/bin:$PATH"', *LAUNCHERS, "taskset -cp 0 $$ > /dev/null"]

part_kit = partial(real_kit, shared=True, setup=SETUP, gib=0.1)


def run_confined(kit, given):
    """Returns the exit code, standard error, and the cores that each process's threads may run on."""
    command = ["taskset", "-c", ",".join(map(str, given)), kit / "job-1.sh"]
    result = run(command, JOBKIT_DIR=kit, KIND="own", SLURM_SUBMIT_DIR=HERE, SLURM_JOB_NODELIST="node0",
                 PBS_O_WORKDIR=HERE, PBS_NODEFILE=HERE / "nodes")
    return result.returncode, result.stderr, [json.loads(line) for line in result.stdout.splitlines()]


def ran_on(*by_process):
    return 0, "", [[cores] * len(cores) for cores in by_process]


def check_order(scheduler):
    kit = part_kit(2, 2, scheduler=scheduler, numbering="interleaved", cores_per_group=4)
    assert run_confined(kit, CORES) == ran_on([0, 2], [1, 3])
    kit = part_kit(2, 2, scheduler=scheduler, numbering="blocks", cores_per_group=4)
    assert run_confined(kit, CORES) == ran_on([0, 1], [2, 3])
    # Its memory is charged as all four cores, so it may be given them all.
    kit = part_kit(3, 1, scheduler=scheduler, numbering="interleaved", cores_per_group=2, gib=5)
    assert run_confined(kit, CORES) == ran_on([0], [2], [1])
    # The description leaves out cores 2 and 3, as it would a core's second hardware thread.
    kit = part_kit(1, 1, scheduler=scheduler, numbering="blocks", cores_per_group=1)
    assert run_confined(kit, [1, 2, 3]) == ran_on([1])


def check_every_allocation(kit, processes, threads):
    """A job runs only on cores that it was given, with one for each thread, or else doesn't start."""
    for given in (cores for count in range(1, 5) for cores in combinations(CORES, count)):
        code, errors, by_process = run_confined(kit, given)
        case = (processes, threads, given, errors, by_process)
        if len(given) == 4:
            assert (code, by_process) == (1, []) and "would collide" in errors, case
        elif len(given) < processes * threads:
            assert (code, by_process) == (1, []), case
            assert f"which is {processes * threads}, but was given {len(given)}\n" in errors, case
        else:
            assert (code, errors, by_process) == ran_on(*(each[0] for each in by_process)), case
            assert [len(each) for each in by_process] == [threads] * processes, case
            used = {core for each in by_process for core in each[0]}
            assert len(used) == processes * threads and used <= set(given), case


def check_neighbors(kit):
    """Two jobs from one kit run at once, and each keeps to its own cores."""
    with ThreadPoolExecutor() as pool:
        results = list(pool.map(lambda given: run_confined(kit, given), [[0, 3], [1, 2]]))
    assert results == [ran_on([0], [3]), ran_on([2], [1])], results


def main():
    if not (shutil.which("taskset") and set(CORES) <= os.sched_getaffinity(0)):
        Path(os.environ["SKIP_FILE"]).write_text("needs taskset and cores 0 to 3")
        return

    Path("nodes").write_text("node0\n")
    install_fakes(["srun", "mpiexec", "scontrol"])

    for scheduler, numbering in [("slurm", "blocks"), ("pbs", "interleaved")]:
        check_order(scheduler)
        for processes, threads in [(1, 1), (1, 3), (2, 1)]:
            kit = part_kit(processes, threads, scheduler=scheduler, numbering=numbering, cores_per_group=2)
            check_every_allocation(kit, processes, threads)
    check_neighbors(part_kit(2, 1, scheduler="slurm", numbering="interleaved", cores_per_group=2))


main()
