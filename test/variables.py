#!/usr/bin/env python3
"""Checks that a kit's scripts leave the researcher's variables alone. profiles.py adds login profiles."""
import re

from harness import (CLUSTERS, SHORT_RUN, example, example_kit, program_variables, run_job, set_up_cluster,
                     submit)


def check_variables(name, whole_machines):
    """The program gets the researcher's variables as they were set, whatever they're called.

    Any lower-case word in a script might be one of its own variables, so all of those are tried.
    """
    short_run = {**SHORT_RUN, "whole_machines": whole_machines}
    kit = example_kit(name, short_run)
    text = "".join(script.read_text() for script in kit.glob("*.sh"))
    words = set(re.findall(r"\b(?!jobkit_)[a-z]\w*", text, re.ASCII))

    def changed(job):
        assert run_job(job, 1)[0].returncode == 0
        given = program_variables()
        return sorted(word for word in words if given.get(word) != "mine")

    (job,) = submit(example_kit(name, short_run, setup=[f"export {word}=mine" for word in words]))[1]
    assert changed(job) == [], changed(job)
    # Only Slurm passes on the variables of the shell that submits the job.
    if example(name)["scheduler"] == "slurm":
        (job,) = submit(kit, **dict.fromkeys(words, "mine"))[1]
        assert changed(job) == [], changed(job)

    # process.sh has to set this one aside while it counts its cores.
    (job,) = submit(example_kit(name, short_run, setup=["export OMP_THREAD_LIMIT=9"]))[1]
    assert run_job(job, 1)[0].returncode == 0 and program_variables()["OMP_THREAD_LIMIT"] == "9"


def main():
    set_up_cluster()
    for name in CLUSTERS:
        check_variables(name, whole_machines=True)
    # Aurora's shared queue is the cheapest for a short run, unless it asks for whole machines.
    check_variables("aurora", whole_machines=False)


main()
