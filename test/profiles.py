#!/usr/bin/env python3
"""Runs jobs for a researcher who has a login profile, and checks what their program is given."""
from harness import (CLUSTERS, ENV, HERE, install_fakes, kit_with_setup, program_variables, run_job,
                     submit, write_profile)


def run_with(kit, profile, **submitted_with):
    """Returns how the kit's one job ended, and its program's variables, or None if that didn't run."""
    write_profile(*profile)
    (job,) = submit(kit, **submitted_with)[1]
    result, processes = run_job(job, 1)
    return result, program_variables() if processes else None


def check_virtual_environment():
    kit = kit_with_setup("aurora", [], whole_machines=True)
    path = f"{HERE}/venv/bin:{ENV['PATH']}"
    result, got = run_with(kit, ["export DATA_DIR=/default"], PATH=path, DATA_DIR="/mine")
    assert (result.returncode, got["PATH"], got["DATA_DIR"]) == (0, path, "/mine"), (result, got)


def check_another_shell(name):
    result, got = run_with(kit_with_setup(name, [], whole_machines=True), ["exec dash"])
    assert got or result.returncode != 0, result


def main():
    install_fakes()
    check_virtual_environment()
    for name in CLUSTERS:
        check_another_shell(name)


main()
