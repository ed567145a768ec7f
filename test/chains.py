#!/usr/bin/env python3
"""Runs whole chains of jobs, and checks each process's steps, cores, memory and command."""
from pathlib import Path

from harness import (CLUSTERS, HERE, example, example_kit, expand, links, machines_asked_for, run_job,
                     set_up_cluster, submit, write_kits)

AWKWARD_WORDS = ["a b", "", "$HOME", "`id`", "it's", '"', "*", ":", "\\n", "é", "{print}"]


def check_job(job, computation, machine):
    """Checks a job's cores and memory, and returns the steps that it was told to run."""
    machines, mib = machines_asked_for(job.script)
    result, processes = run_job(job, machines)
    assert result.returncode == 0, result.stderr
    assert len(processes) == computation["processes"]

    # The fake launcher starts the ranks in order.
    rows = [row.split("\t") for row in (job.script.parent / "core-map.tsv").read_text().splitlines()]
    mapped = [(f"node{on}", cores) for _, on, _, cores in rows[1:]]
    assert [(each.host, each.cores) for each in processes] == mapped

    threads = computation["threads_per_process"]
    cores = [(each.host, core) for each in processes for core in expand(each.cores)]
    assert len(cores) == len(set(cores)) == len(processes) * threads
    assert all(core < machine["memory_groups"] * machine["cores_per_group"] for _, core in cores)

    hosts = [each.host for each in processes]
    needed = max(map(hosts.count, hosts)) * computation["gib_per_process"] * 1024
    assert needed <= mib <= machine["memory_groups"] * machine["gib_per_group"] * 1024
    assert len(set(hosts)) == machines

    assert {(Path(each.folder), int(each.threads)) for each in processes} == {(HERE, threads)}
    (program, steps, *words), = {each.command for each in processes}
    assert (program, words) == ("./ocean", AWKWARD_WORDS)
    restart, first, last, count = map(int, steps.split(" "))
    assert (restart, count) == (first - 1, last - first + 1)
    return range(first, last + 1)


def check_chain(kit, computation, machine, job_count):
    result, jobs = submit(kit)
    assert result.returncode == 0, result.stderr
    numbers = range(1, job_count + 1)
    assert links(jobs) == [(f"job-{n}.sh", str(99 + n) if n > 1 else None) for n in numbers]

    parts = [check_job(job, computation, machine) for job in jobs]
    left = range(computation.get("steps_done", 0) + 1, computation["steps"] + 1)
    assert [step for part in parts for step in part] == list(left)
    assert all(part[-1] % computation["checkpoint_every"] == 0 for part in parts[:-1])


def main():
    set_up_cluster()
    steps = "{restart_step} {first_step} {last_step} {step_count}"
    computation = {**example("ocean"), "command": ["./ocean", steps, *AWKWARD_WORDS], "processes": 53,
                   "steps": 10_007}
    kits = write_kits(computation, [example(name) for name in CLUSTERS])

    for name, kind, job_count in [("aurora", "standard", 5), ("boreas", "compute", 3)]:
        machine = example(name)["machines"][kind]
        check_chain(kits / name, computation, machine, job_count)
        # One run goes on from a checkpoint, and one from the end of a shorter run.
        for steps_done, jobs_left in [(5250, {"aurora": 3, "boreas": 1}), (5107, {"aurora": 3, "boreas": 2})]:
            rest = {**computation, "steps_done": steps_done}
            check_chain(example_kit(name, rest), rest, machine, jobs_left[name])


main()
