#!/usr/bin/env python3
"""Runs the kits' scripts against fake schedulers, and checks what each process is really given."""
import random
import re
import shlex
import shutil
import tempfile
from itertools import cycle, groupby
from pathlib import Path

from harness import (CLUSTERS, HERE, SHORT_RUN, advice, example, example_kit, expand, machines_asked_for,
                     program_variables, run, run_job, set_up_cluster, submit, submitted, write_kits)

AWKWARD_WORDS = ["a b", "", "$HOME", "`id`", "it's", '"', "*", ":", "\\n", "é", "{print}"]
# Open MPI's, MPICH's, and that of a launcher that only speaks PMIx.
RANK_VARIABLES = ["OMPI_COMM_WORLD_RANK", "PMI_RANK", "PMIX_RANK"]
SIX_THREADS = {"processes": 3, "threads_per_process": 2, "gib_per_process": 1, "hours": 1, "setup": []}
SHELL_STATES = [":", "set -C", "set +e", "set -fu -o pipefail", "set -a", "IFS=1", "set -- a b"]


def links(jobs):
    """Returns each job's script, with the id that it waits for."""
    return [(job.script.name, job.after) for job in jobs]


def as_list(cores):
    """Writes cores as taskset does, such as 0-3,8."""
    runs = groupby(enumerate(sorted(cores)), lambda pair: pair[1] - pair[0])
    spans = [[core for _, core in run] for _, run in runs]
    return ",".join(f"{span[0]}-{span[-1]}" if span[1:] else str(span[0]) for span in spans)


def check_job(job, computation, machine):
    """Checks a job's cores and memory, and returns the steps that it was told to run."""
    machines, mib = machines_asked_for(job.script)
    result, processes = run_job(job, machines)
    assert result.returncode == 0, result.stderr
    assert len(processes) == computation["processes"]

    # The fake launcher starts the ranks in order.
    rows = [row.split("\t") for row in (job.script.parent / "core-map.tsv").read_text().splitlines()]
    mapped = [(f"node{on}", cores) for _, on, _, cores in rows[1:]]
    assert [(each.host, each.cores) for each in processes] == mapped

    threads = computation["threads_per_process"]
    cores = [(each.host, core) for each in processes for core in expand(each.cores)]
    assert len(cores) == len(set(cores)) == len(processes) * threads
    assert all(core < machine["memory_groups"] * machine["cores_per_group"] for _, core in cores)

    hosts = [each.host for each in processes]
    needed = max(map(hosts.count, hosts)) * computation["gib_per_process"] * 1024
    assert needed <= mib <= machine["memory_groups"] * machine["gib_per_group"] * 1024
    assert len(set(hosts)) == machines

    assert {(Path(each.folder), int(each.threads)) for each in processes} == {(HERE, threads)}
    (program, steps, *words), = {each.command for each in processes}
    assert (program, words) == ("./ocean", AWKWARD_WORDS)
    restart, first, last, count = map(int, steps.split(" "))
    assert (restart, count) == (first - 1, last - first + 1)
    return range(first, last + 1)


def check_chain(kit, computation, machine, job_count):
    result, jobs = submit(kit)
    assert result.returncode == 0, result.stderr
    numbers = range(1, job_count + 1)
    assert links(jobs) == [(f"job-{n}.sh", str(99 + n) if n > 1 else None) for n in numbers]

    parts = [check_job(job, computation, machine) for job in jobs]
    left = range(computation.get("steps_done", 0) + 1, computation["steps"] + 1)
    assert [step for part in parts for step in part] == list(left)
    assert all(part[-1] % computation["checkpoint_every"] == 0 for part in parts[:-1])


def check_every_mpi(kit):
    """Whichever MPI starts the processes, each is pinned to its own rank's cores."""
    job = submit(kit)[1][0]
    machines, _ = machines_asked_for(job.script)
    _, expected = run_job(job, machines)
    # With -V, a job inherits the rank of any process that it was submitted from.
    for inherited in [{}, dict.fromkeys(RANK_VARIABLES, "0")]:
        for variable in RANK_VARIABLES:
            result, processes = run_job(job, machines, FAKE_RANK_VARIABLE=variable, **inherited)
            assert (result.returncode, processes) == (0, expected), (variable, inherited)

        # A process that can't tell its rank mustn't guess, or all would share the same cores.
        result, processes = run_job(job, machines, FAKE_RANK_VARIABLE="UNKNOWN_RANK", **inherited)
        assert result.returncode != 0 and processes == [], inherited


def check_presets(kit, cleared, kept=()):
    """What the researcher's shell sets for other jobs doesn't override this plan."""
    result, jobs = submit(kit, **dict.fromkeys([*cleared, *kept], "1"))
    assert result.returncode == 0, result.stderr
    assert {tuple(job.presets) for job in jobs} == {kept}, jobs[0].presets


def check_failures(kit, job_count):
    # A job fails if its program does, or the next job would start without a checkpoint.
    job = submit(kit)[1][0]
    machines, _ = machines_asked_for(job.script)
    assert run_job(job, machines, FAKE_EXIT="7")[0].returncode == 7
    result, processes = run_job(job, machines - 1)
    assert (result.returncode, processes) == (1, [])
    result, processes = run_job(job, machines, FAKE_MISSING_CORE="2")
    assert (result.returncode, processes) == (1, [])
    assert "rank 0 can't have all of its cores" in result.stderr

    result, jobs = submit(kit, FAKE_REFUSES="102")
    assert (result.returncode, links(jobs)) == (1, [("job-1.sh", None)])
    assert shlex.split(advice(result)) == [str(kit.relative_to(HERE) / "submit.sh"), "2", "101"]
    assert links(submit(kit, "2", "55")[1])[:2] == [("job-2.sh", "55"), ("job-3.sh", "101")]
    assert links(submit(kit, str(job_count))[1]) == [(f"job-{job_count}.sh", None)]

    # A job may have been taken though no id came back, and a second copy would repeat its steps.
    for code in ["0", "1"]:
        result, jobs = submit(kit, FAKE_LOSES_REPLY="102", FAKE_EXIT=code)
        assert (result.returncode, len(jobs)) == (1, 2)
        assert "job 2 may not have been submitted. If it's in the queue, cancel it" in result.stderr

    for number in ["0", "02", "x", "", str(job_count + 1), "9" * 30]:
        result, jobs = submit(kit, number)
        assert (result.returncode, jobs) == (2, []), number


def check_going_on(kit, job_count):
    """Wherever the kit is and whichever job is refused, the advice finishes the same chain."""
    whole = links(submit(kit)[1])
    folders = ["plain", "a b", "it's", '"$HOME" `id`;*', "back\\new\\c", "é\n!"]
    for folder, refused in zip(folders, cycle(range(101, 101 + job_count))):
        moved = shutil.copytree(kit, HERE / "moved" / folder / kit.name)
        result, _ = submit(moved, FAKE_REFUSES=str(refused))
        resumed = run(["sh", "-c", advice(result)])
        assert (resumed.returncode, links(submitted())) == (0, whole), result.stderr


def check_setup(name, whole_machines):
    """Whatever state the setup lines leave the shell in, the job runs as it would without them.

    What they leave to be done at the end, such as copying results, is done once, and can tell how
    the job went.
    """
    scratch = Path(tempfile.mkdtemp(dir=HERE))
    short_run = {**SHORT_RUN, "whole_machines": whole_machines}
    _, expected = run_job(submit(example_kit(name, short_run))[1][0], 1)
    for line in SHELL_STATES:
        (job,) = submit(example_kit(name, short_run, setup=["""trap 'echo ended "$?"' EXIT""", line]))[1]
        for machines, program_exit, code, started in [(1, 0, 0, 2), (1, 7, 7, 1), (2, 0, 1, 0)]:
            result, processes = run_job(job, machines, FAKE_EXIT=str(program_exit), TMPDIR=scratch)
            assert (result.returncode, result.stdout) == (code, f"ended {code}\n"), (line, result)
            assert processes == expected[:started], line
            assert not any(scratch.iterdir()), line


def check_variables(name, whole_machines):
    """The program gets the researcher's variables as they were set, whatever they're called.

    Any lower-case word in a script might be one of its own variables, so all of those are tried.
    """
    short_run = {**SHORT_RUN, "whole_machines": whole_machines}
    kit = example_kit(name, short_run)
    text = "".join(script.read_text() for script in kit.glob("*.sh"))
    words = set(re.findall(r"\b(?!jobkit_)[a-z]\w*", text, re.ASCII))

    def changed(job):
        assert run_job(job, 1)[0].returncode == 0
        given = program_variables()
        return sorted(word for word in words if given.get(word) != "mine")

    (job,) = submit(example_kit(name, short_run, setup=[f"export {word}=mine" for word in words]))[1]
    assert changed(job) == [], changed(job)
    # Only Slurm passes on the variables of the shell that submits the job.
    if example(name)["scheduler"] == "slurm":
        (job,) = submit(kit, **dict.fromkeys(words, "mine"))[1]
        assert changed(job) == [], changed(job)

    # process.sh has to set this one aside while it counts its cores.
    (job,) = submit(example_kit(name, short_run, setup=["export OMP_THREAD_LIMIT=9"]))[1]
    assert run_job(job, 1)[0].returncode == 0 and program_variables()["OMP_THREAD_LIMIT"] == "9"


def shared_queue(kind, core_multiple=1):
    return {"name": "small", "machine": kind, "shared": True, "time_limit_hours": 2,
            "price_per_core_hour": 1, "core_multiple": core_multiple}


def pinned(job, job_cores):
    result, processes = run_job(job, 1, FAKE_JOB_CORES=job_cores)
    assert (result.returncode, result.stderr) == (0, ""), result
    return [list(expand(each.cores)) for each in processes]


def check_parts(name, kind):
    """Whichever cores a job is given, its processes take the first of them in order, or it fails."""
    machine = example(name)["machines"][kind]
    groups = machine["memory_groups"]
    size = groups * machine["cores_per_group"]
    interleaved = machine.get("core_numbering") == "interleaved"
    draws = random.Random(name)
    # The jobs of one chain are given different cores, and some that the description leaves out.
    _, jobs = submit(example_kit(name, SIX_THREADS, queues=[shared_queue(kind)], hours=5))
    for job, count in zip(cycle(jobs), [*range(1, 20), size - 1, size + 7]):
        given = draws.sample(range(size + 8), count)
        own = sorted((core for core in given if core < size),
                     key=lambda core: (core % groups if interleaved else 0, core))
        if 6 <= len(own) < size:
            assert pinned(job, as_list(given)) == [own[0:2], own[2:4], own[4:6]], given
        else:
            result, processes = run_job(job, 1, FAKE_JOB_CORES=as_list(given))
            assert (result.returncode, processes) == (1, []), given
            why = f"which is 6, but was given {len(own)}\n" if len(own) < 6 else "would collide"
            assert why in result.stderr, (given, result)

    # A job that isn't confined fails before its setup lines, even if it pays for all but one core.
    coarse = shared_queue(kind, core_multiple=size - 1)
    (job,) = submit(example_kit(name, SIX_THREADS, queues=[coarse], setup=["echo set up"]))[1]
    for unconfined in [f"0-{size - 1}", f"0-{2 * size - 1}"]:
        result, processes = run_job(job, 1, FAKE_JOB_CORES=unconfined)
        assert (result.returncode, result.stdout, processes) == (1, "", []), result
        assert f"all {size} of the machine's cores, though it's charged for {size - 1}." in result.stderr
    assert len(pinned(job, f"1-{size}")) == 3
    result, processes = run_job(job, 1, FAKE_JOB_CORES=f"{size}-{2 * size - 1}")
    assert (result.returncode, processes) == (1, []) and "but was given 0\n" in result.stderr

    expected = pinned(job, "10-15")
    for line in SHELL_STATES:
        (job,) = submit(example_kit(name, SIX_THREADS, queues=[shared_queue(kind)], setup=[line]))[1]
        assert pinned(job, "10-15") == expected, line


def main():
    set_up_cluster()
    computation = example("ocean")
    steps = "{restart_step} {first_step} {last_step} {step_count}"
    computation.update(command=["./ocean", steps, *AWKWARD_WORDS], processes=53, steps=10_007)
    kits = write_kits(computation, [example(name) for name in CLUSTERS])

    for name, kind, job_count in [("aurora", "standard", 5), ("boreas", "compute", 3)]:
        machine = example(name)["machines"][kind]
        check_chain(kits / name, computation, machine, job_count)
        check_going_on(kits / name, job_count)
        check_failures(kits / name, job_count)
        check_setup(name, whole_machines=True)
        check_variables(name, whole_machines=True)
        check_parts(name, kind)
        # One run goes on from a checkpoint, and one from the end of a shorter run.
        for steps_done, jobs_left in [(5250, {"aurora": 3, "boreas": 1}), (5107, {"aurora": 3, "boreas": 2})]:
            rest = {**computation, "steps_done": steps_done}
            check_chain(example_kit(name, rest), rest, machine, jobs_left[name])
    # Aurora's shared queue is the cheapest for these, unless they ask for whole machines.
    check_setup("aurora", whole_machines=False)
    check_variables("aurora", whole_machines=False)
    check_every_mpi(kits / "boreas")
    check_presets(kits / "boreas", ["PBS_DPREFIX"])
    planned = ["ACCOUNT", "PARTITION", "TIMELIMIT", "MEM_PER_NODE", "MEM_PER_CPU", "EXCLUSIVE",
               "REQUEUE", "ARRAY_INX"]
    check_presets(kits / "aurora", [f"SBATCH_{name}" for name in planned], kept=("SBATCH_QOS",))
    # With no checkpoints, it takes the queue that needs --qos=long.
    undivided = example_kit("aurora", computation, checkpoint_every=None)
    check_presets(undivided, ["SBATCH_QOS"])


main()
