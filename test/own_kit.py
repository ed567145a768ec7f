#!/usr/bin/env python3
"""Checks that submit.sh submits its own kit's jobs, with other kits nearby."""
import shutil

from harness import CLUSTERS, HERE, example, install_fakes, run, submitted, write_kits


def place_kit(name, folder, **changes):
    """Moves a new kit for the example computation, with these changes, to the folder."""
    folder.parent.mkdir(parents=True, exist_ok=True)
    shutil.move(write_kits({**example("ocean"), **changes}, [example(name)]) / name, folder)
    return folder


def check_submits(kit, command, cwd, **env):
    """The command submits all of the kit's jobs and no others, and tells them where that kit is."""
    (HERE / "submitted").write_text("")
    result = run(command, cwd=cwd, PWD=cwd, **env)
    found = [(job.script.resolve(), (cwd / job.env["JOBKIT_DIR"]).resolve()) for job in submitted()]
    expected = [(script, kit) for script in sorted(kit.glob("job-*.sh"))]
    assert (result.returncode, found) == (0, expected), (command, cwd, result.stderr, found)


def check_linked_folder(name):
    home, scratch = HERE / name / "home", HERE / name / "scratch"
    older = place_kit(name, home / "kits" / name)
    kit = place_kit(name, scratch / "kits" / name, steps_done=6500)
    (scratch / "run").mkdir()
    (home / "run").symlink_to("../scratch/run")
    check_submits(kit, [f"../kits/{name}/submit.sh"], home / "run")
    shutil.rmtree(older)
    check_submits(kit, [f"../kits/{name}/submit.sh"], home / "run")


def main():
    install_fakes()
    for name in CLUSTERS:
        check_linked_folder(name)


main()
