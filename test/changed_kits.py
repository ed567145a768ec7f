#!/usr/bin/env python3
"""Changes a kit after its job has been submitted, and checks what that job then runs."""
import shutil

from harness import CLUSTERS, HERE, example, install_fakes, run_job, submit, write_kits

KIT = HERE / "kit"


def new_kit(name, **changes):
    """Returns a new kit for one short job of two processes."""
    computation = {**example("ocean"), "command": ["./old", "{last_step}"], "processes": 2, "hours": 1,
                   "whole_machines": True, **changes}
    return write_kits(computation, [example(name)]) / name


def put_in_place(kit):
    shutil.rmtree(KIT, ignore_errors=True)
    shutil.copytree(kit, KIT)


def waiting_job(kit):
    put_in_place(kit)
    (job,) = submit(KIT)[1]
    return job


def check_refuses(job, case):
    result, processes = run_job(job, 1)
    assert result.returncode != 0 and processes == [], (case, result, processes)
    assert "kit has changed" in result.stderr, (case, result)


def check_another_command(name):
    job = waiting_job(new_kit(name))
    put_in_place(new_kit(name, command=["./new", "{last_step}"]))
    check_refuses(job, "another command")


def check_empty_script(name):
    job = waiting_job(new_kit(name))
    (KIT / "process.sh").write_text("")
    check_refuses(job, "an empty process.sh")


def main():
    install_fakes()
    for name in CLUSTERS:
        check_another_command(name)
        check_empty_script(name)


main()
