#!/usr/bin/env python3
"""Runs jobs whose setup lines set traps and shell options."""
import tempfile
from pathlib import Path

from harness import CLUSTERS, HERE, SHELL_STATES, SHORT_RUN, example_kit, run_job, set_up_cluster, submit


def check_setup(name, whole_machines):
    """Whatever state the setup lines leave the shell in, the job runs as it would without them.

    What they leave to be done at the end, such as copying results, is done once, and can tell how
    the job went.
    """
    scratch = Path(tempfile.mkdtemp(dir=HERE))
    short_run = {**SHORT_RUN, "whole_machines": whole_machines}
    _, expected = run_job(submit(example_kit(name, short_run))[1][0], 1)
    for line in SHELL_STATES:
        setup = ["""trap 'echo ended "$?"' EXIT""", line]
        (job,) = submit(example_kit(name, short_run, setup=setup))[1]
        for machines, program_exit, code, started in [(1, 0, 0, 2), (1, 7, 7, 1), (2, 0, 1, 0)]:
            result, processes = run_job(job, machines, FAKE_EXIT=str(program_exit), TMPDIR=scratch)
            assert (result.returncode, result.stdout) == (code, f"ended {code}\n"), (line, result)
            assert processes == expected[:started], line
            assert not any(scratch.iterdir()), line


def main():
    set_up_cluster()
    for name in CLUSTERS:
        check_setup(name, whole_machines=True)
    # Aurora's shared queue is the cheapest for a short run, unless it asks for whole machines.
    check_setup("aurora", whole_machines=False)


main()
