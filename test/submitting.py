#!/usr/bin/env python3
"""Checks how submit.sh stops and goes on, and which of the shell's variables it keeps from a scheduler."""
import shlex
import shutil
from itertools import cycle

from harness import HERE, advice, example_kit, links, run, set_up_cluster, submit, submitted


def check_failures(kit, job_count):
    """submit.sh stops at a job that may not have been taken, and can start from any job of its kit."""
    result, jobs = submit(kit, FAKE_REFUSES="102")
    assert (result.returncode, links(jobs)) == (1, [("job-1.sh", None)])
    assert shlex.split(advice(result)) == [str(kit.relative_to(HERE) / "submit.sh"), "2", "101"]
    assert links(submit(kit, "2", "55")[1])[:2] == [("job-2.sh", "55"), ("job-3.sh", "101")]
    assert links(submit(kit, str(job_count))[1]) == [(f"job-{job_count}.sh", None)]

    # A job may have been taken though no id came back, and a second copy would repeat its steps.
    for code in ["0", "1"]:
        result, jobs = submit(kit, FAKE_LOSES_REPLY="102", FAKE_EXIT=code)
        assert (result.returncode, len(jobs)) == (1, 2)
        assert "job 2 may not have been submitted. If it's in the queue, cancel it" in result.stderr

    for number in ["0", "02", "x", "", str(job_count + 1), "9" * 30]:
        result, jobs = submit(kit, number)
        assert (result.returncode, jobs) == (2, []), number


def check_going_on(kit, job_count):
    """Wherever the kit is and whichever job is refused, the advice finishes the same chain."""
    whole = links(submit(kit)[1])
    folders = ["plain", "a b", "it's", '"$HOME" `id`;*', "back\\new\\c", "é\n!"]
    for folder, refused in zip(folders, cycle(range(101, 101 + job_count))):
        moved = shutil.copytree(kit, HERE / "moved" / folder / kit.name)
        result, _ = submit(moved, FAKE_REFUSES=str(refused))
        resumed = run(["sh", "-c", advice(result)])
        assert (resumed.returncode, links(submitted())) == (0, whole), result.stderr


def check_presets(kit, cleared, kept=()):
    """What the researcher's shell sets for other jobs doesn't override this plan."""
    result, jobs = submit(kit, **dict.fromkeys([*cleared, *kept], "1"))
    assert result.returncode == 0, result.stderr
    assert {tuple(job.presets) for job in jobs} == {kept}, jobs[0].presets


def main():
    set_up_cluster()
    for name, job_count in [("aurora", 5), ("boreas", 3)]:
        kit = example_kit(name)
        check_failures(kit, job_count)
        check_going_on(kit, job_count)

    check_presets(example_kit("boreas"), ["PBS_DPREFIX"])
    planned = ["ACCOUNT", "PARTITION", "TIMELIMIT", "MEM_PER_NODE", "MEM_PER_CPU", "EXCLUSIVE",
               "REQUEUE", "ARRAY_INX"]
    check_presets(example_kit("aurora"), [f"SBATCH_{name}" for name in planned], kept=("SBATCH_QOS",))
    # With no checkpoints, it takes the queue that needs --qos=long.
    check_presets(example_kit("aurora", checkpoint_every=None), ["SBATCH_QOS"])


main()
