#!/usr/bin/env python3
"""Changes a kit after its job has been submitted, and checks what that job then runs."""
import random
import shlex
import shutil
from itertools import cycle

from harness import CLUSTERS, HERE, SHORT_RUN, example_kit, run_job, set_up_cluster, submit

KIT = HERE / "kit"
CHANGED = HERE / "changed"
# A kit can change while its job waits, during the setup lines, or as either rank is about to start.
MOMENTS = ["waiting", "setup", "0", "1"]
SETUP = ["set +e", 'if [ "${FAKE_MOMENT-}" = setup ]; then eval "$FAKE_CHANGE"; fi']
OLD_RUN = {**SHORT_RUN, "command": ["./old", "{last_step}"], "setup": SETUP}
OTHER_KITS = [{"command": ["./new", "{last_step}"]}, {"command": ["./old", "{last_step}", ""]},
              {"threads_per_process": 2}, {"processes": 3}, {"processes": 30}, {"steps_done": 250}]


def put_in_place(kit):
    shutil.rmtree(KIT, ignore_errors=True)
    shutil.copytree(kit, KIT)


def waiting_job(kit):
    put_in_place(kit)
    (job,) = submit(KIT)[1]
    return job


def check_refuses(job, case):
    result, processes = run_job(job, 1)
    assert result.returncode != 0 and processes == [], (case, result, processes)
    assert "kit has changed" in result.stderr, (case, result)


def check_another_command(name):
    job = waiting_job(example_kit(name, OLD_RUN))
    put_in_place(example_kit(name, OLD_RUN, command=["./new", "{last_step}"]))
    check_refuses(job, "another command")


def check_empty_script(name):
    job = waiting_job(example_kit(name, OLD_RUN))
    (KIT / "process.sh").write_text("")
    check_refuses(job, "an empty process.sh")


def files_of(kit):
    return {file.name: file.read_bytes() for file in kit.iterdir()}


def run_changed(job, kit, files, moment):
    """Runs a kit's job, and at that moment replaces the kit with these files."""
    put_in_place(kit)
    shutil.rmtree(CHANGED, ignore_errors=True)
    CHANGED.mkdir()
    for name, contents in files.items():
        (CHANGED / name).write_bytes(contents)
    if moment == "waiting":
        put_in_place(CHANGED)
    change = f"{shlex.join(['rm', '-r', str(KIT)])}; {shlex.join(['mv', str(CHANGED), str(KIT)])}"
    return run_job(job, 1, FAKE_MOMENT=moment, FAKE_CHANGE=change)


def changes_to(kit, others, draws):
    """Yields what could be left of a kit: another's files, or its own with one cut short or lost."""
    own = files_of(kit)
    yield {}
    yield from map(files_of, others)
    for name in ["process.sh", "core-map.tsv"]:
        yield {each: contents for each, contents in own.items() if each != name}
        yield from ({**own, name: files_of(other)[name]} for other in others)
        size = len(own[name])
        line_ends = [at + 1 for at in range(size) if own[name][at] == ord("\n")]
        for cut in [0, size - 2, size - 1, *line_ends[-4:-1], *draws.sample(range(size), 4)]:
            yield {**own, name: own[name][:cut]}


def check_every_change(name, whole_machines):
    """Whatever happens to a kit, and whenever, each process runs as it was written to or not at all.

    The job only succeeds if they all ran.
    """
    kit = example_kit(name, OLD_RUN, whole_machines=whole_machines)
    others = [example_kit(name, OLD_RUN, whole_machines=whole_machines, **changes) for changes in OTHER_KITS]
    job = waiting_job(kit)
    _, expected = run_job(job, 1)
    assert len(expected) == 2
    for files, later in zip(changes_to(kit, others, random.Random(name)), cycle(MOMENTS[1:])):
        for moment in ["waiting", later]:
            result, processes = run_changed(job, kit, files, moment)
            case = (moment, result, processes, files)
            if result.returncode == 0:
                assert processes == expected, case
            else:
                assert processes == expected[:1 if moment == "1" else 0], case
                assert "kit has changed" in result.stderr, case


def check_harmless_changes(name):
    """A kit may be written again, and its command edited. All of these kits have been moved, too."""
    kit = example_kit(name, OLD_RUN)
    job = waiting_job(kit)
    own = files_of(kit)
    edited = {**own, "process.sh": own["process.sh"].replace(b"./old", b"./mine --fast") + b"# Faster.\n"}
    again = files_of(example_kit(name, OLD_RUN))
    for files, command in [(again, ("./old", "10000")), (edited, ("./mine", "--fast", "10000"))]:
        for moment in ["waiting", "setup", "0"]:
            result, processes = run_changed(job, kit, files, moment)
            assert (result.returncode, result.stderr) == (0, ""), (moment, result)
            assert [each.command for each in processes] == [command] * 2, (moment, processes)


def check_long_command(name):
    """The command is far longer than one argument or variable may be."""
    words = ["./old", "{last_step}", *(f"word-{number}" for number in range(30_000))]
    result, processes = run_job(waiting_job(example_kit(name, OLD_RUN, command=words)), 1)
    assert result.returncode == 0 and [len(each.command) for each in processes] == [len(words)] * 2, result


def main():
    set_up_cluster()
    for name in CLUSTERS:
        check_harmless_changes(name)
        check_long_command(name)
        check_every_change(name, whole_machines=True)
        check_another_command(name)
        check_empty_script(name)
    check_every_change("aurora", whole_machines=False)


main()
