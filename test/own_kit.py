#!/usr/bin/env python3
"""Checks that submit.sh submits its own kit's jobs, with other kits nearby."""
import os
import random
import shutil

from harness import CLUSTERS, HERE, advice, example_kit, run, set_up_cluster, submit, submitted


def move(kit, folder):
    folder.parent.mkdir(parents=True, exist_ok=True)
    return kit.rename(folder)


def check_submits(kit, command, cwd, **env):
    """The command submits all of the kit's jobs and no others, and tells them where that kit is."""
    (HERE / "submitted").write_text("")
    result = run(command, cwd=cwd, PWD=cwd, **env)
    found = [(job.script.resolve(), (cwd / job.env["JOBKIT_DIR"]).resolve()) for job in submitted()]
    expected = [(script, kit) for script in sorted(kit.glob("job-*.sh"))]
    assert (result.returncode, found) == (0, expected), (command, cwd, result.stderr, found)


def check_linked_folder(name):
    home, scratch = HERE / name / "home", HERE / name / "scratch"
    older = move(example_kit(name), home / "kits" / name)
    kit = move(example_kit(name, steps_done=6500), scratch / "kits" / name)
    (scratch / "run").mkdir()
    (home / "run").symlink_to("../scratch/run")
    check_submits(kit, [f"../kits/{name}/submit.sh"], home / "run")
    shutil.rmtree(older)
    check_submits(kit, [f"../kits/{name}/submit.sh"], home / "run")


def kits_with_links(name, draws):
    """Returns folders that each hold a kit, and have links to one another's folders and scripts.

    The same few names are used everywhere, so a path that's misread often leads to another kit.
    """
    kits = [HERE / f"linked-{name}"]
    for depth in range(2):
        kits += [kit / child for kit in kits[depth:] for child in ["-a", "b c"]]
    for number, kit in enumerate(kits):
        move(example_kit(name, hours=1, command=[f"./program-{number}", "{last_step}"]), kit)

    scripts = [kit / "submit.sh" for kit in kits]
    for kit in kits:
        for link, targets in [("folder", kits), ("go.sh", scripts)]:
            target = draws.choice(targets)
            (kit / link).symlink_to(draws.choice([target, os.path.relpath(target, kit)]))
        scripts.append(kit / "go.sh")
    return kits


def wander(start, kits, draws):
    """Returns a relative path from one kit's folder to another's, by way of links and parents."""
    steps = ["."]
    for step in draws.choices(["..", "..", "folder", "folder", "-a", "b c"], k=draws.randrange(5)):
        if start.joinpath(*steps, step).resolve() in kits:
            steps.append(step)
    return "/".join(steps[1:] or steps)


def check_every_route(name):
    """However submit.sh is reached, its kit is the one where the system finds the script itself."""
    draws = random.Random(name)
    kits = kits_with_links(name, draws)
    for _ in range(100):
        cwd = kits[0] / wander(kits[0], kits, draws)
        folder, script = wander(cwd, kits, draws), draws.choice(["submit.sh", "go.sh"])
        path = draws.choice([f"{folder}/{script}", f"{cwd}/{folder}/{script}"])
        shell = draws.choice([["sh", "--"], ["bash", "--"], ["sh", "-c", '"./$0"' if path[0] == "-" else '"$0"']])
        check_submits((cwd / path).resolve().parent, [*shell, path], cwd, CDPATH=draws.choice(kits))

    # A link may also be found on the PATH, and bash looks there for a script that it's given.
    (HERE / "bin" / f"go-{name}").symlink_to(kits[1] / "submit.sh")
    for shell in [[], ["bash"]]:
        check_submits(kits[1], [*shell, f"go-{name}"], kits[2])


def check_mixed_kits(name):
    """submit.sh stops at a job that's another kit's, cut short or lost, and can go on from there."""
    kit = example_kit(name)
    other = example_kit(name, steps_done=250)
    draws = random.Random(name)
    scripts = sorted(kit.glob("job-*.sh"))
    texts = [script.read_text() for script in scripts]
    for before, (script, own) in enumerate(zip(scripts, texts)):
        cuts = [0, len(own) - 2, own.index("set -e"), draws.randrange(len(own) - 1)]
        for text in [(other / script.name).read_text(), *(own[:cut] for cut in cuts), None]:
            script.unlink()
            if text is not None:
                script.write_text(text)
            result, jobs = submit(kit)
            assert (result.returncode, [job.text for job in jobs]) == (1, texts[:before]), (script, result)
            assert "kit has changed" in result.stderr, result

        script.write_text(own)
        assert run(["sh", "-c", advice(result)]).returncode == 0
        assert [job.text for job in submitted()] == texts

    # A job may be edited by hand.
    scripts[0].write_text(texts[0].replace("set -e", "set -ex"))
    check_submits(kit, [kit / "submit.sh"], HERE)

    # A hard link can't be followed back to its kit.
    os.link(kit / "submit.sh", other / "hard.sh")
    (HERE / "submitted").write_text("")
    assert (run([other / "hard.sh"]).returncode, submitted()) == (1, [])


def main():
    set_up_cluster()
    for name in CLUSTERS:
        check_every_route(name)
        check_linked_folder(name)
        check_mixed_kits(name)


main()
