#!/usr/bin/env python3
"""Runs a part's jobs on drawn cores of large machines. shared_cores.py does so with the real taskset."""
import random
from itertools import cycle, groupby

from harness import SHELL_STATES, example, example_kit, expand, run_job, set_up_cluster, submit

SIX_THREADS = {"processes": 3, "threads_per_process": 2, "gib_per_process": 1, "hours": 1, "setup": []}


def shared_queue(kind, core_multiple=1):
    return {"name": "small", "machine": kind, "shared": True, "time_limit_hours": 2,
            "price_per_core_hour": 1, "core_multiple": core_multiple}


def as_list(cores):
    """Writes cores as taskset does, such as 0-3,8."""
    runs = groupby(enumerate(sorted(cores)), lambda pair: pair[1] - pair[0])
    spans = [[core for _, core in run] for _, run in runs]
    return ",".join(f"{span[0]}-{span[-1]}" if span[1:] else str(span[0]) for span in spans)


def pinned(job, job_cores):
    result, processes = run_job(job, 1, FAKE_JOB_CORES=job_cores)
    assert (result.returncode, result.stderr) == (0, ""), result
    return [expand(each.cores) for each in processes]


def check_parts(name, kind):
    """Whichever cores a job is given, its processes take the first of them in order, or it fails."""
    machine = example(name)["machines"][kind]
    groups = machine["memory_groups"]
    size = groups * machine["cores_per_group"]
    interleaved = machine.get("core_numbering") == "interleaved"
    draws = random.Random(name)
    # The jobs of one chain are given different cores, and some that the description leaves out.
    _, jobs = submit(example_kit(name, SIX_THREADS, queues=[shared_queue(kind)], hours=5))
    for job, count in zip(cycle(jobs), [*range(1, 20), size - 1, size + 7]):
        given = draws.sample(range(size + 8), count)
        own = sorted((core for core in given if core < size),
                     key=lambda core: (core % groups if interleaved else 0, core))
        if 6 <= len(own) < size:
            assert pinned(job, as_list(given)) == [own[0:2], own[2:4], own[4:6]], given
        else:
            result, processes = run_job(job, 1, FAKE_JOB_CORES=as_list(given))
            assert (result.returncode, processes) == (1, []), given
            why = f"which is 6, but was given {len(own)}\n" if len(own) < 6 else "would collide"
            assert why in result.stderr, (given, result)

    # A job that isn't confined fails before its setup lines, even if it pays for all but one core.
    coarse = shared_queue(kind, core_multiple=size - 1)
    (job,) = submit(example_kit(name, SIX_THREADS, queues=[coarse], setup=["echo set up"]))[1]
    for unconfined in [f"0-{size - 1}", f"0-{2 * size - 1}"]:
        result, processes = run_job(job, 1, FAKE_JOB_CORES=unconfined)
        assert (result.returncode, result.stdout, processes) == (1, "", []), result
        assert f"all {size} of the machine's cores, though it's charged for {size - 1}." in result.stderr
    assert len(pinned(job, f"1-{size}")) == 3
    result, processes = run_job(job, 1, FAKE_JOB_CORES=f"{size}-{2 * size - 1}")
    assert (result.returncode, processes) == (1, []) and "but was given 0\n" in result.stderr

    expected = pinned(job, "10-15")
    for line in SHELL_STATES:
        (job,) = submit(example_kit(name, SIX_THREADS, queues=[shared_queue(kind)], setup=[line]))[1]
        assert pinned(job, "10-15") == expected, line


def main():
    set_up_cluster()
    check_parts("aurora", "standard")
    check_parts("boreas", "compute")


main()
