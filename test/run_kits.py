#!/usr/bin/env python3
"""Runs the kits' scripts against fake schedulers, and checks what each process is really given."""
import json
import os
import re
import shutil
import subprocess
from pathlib import Path

PROJECT = Path(__file__).resolve().parent.parent
EXAMPLES = PROJECT / "examples"
HERE = Path.cwd()
KITS = HERE / "it's my kits"
AWKWARD_WORDS = ["a b", "", "$HOME", "`id`", "it's", '"', "*", ":", "\\n", "é", "{print}"]
ENV = {**os.environ, "PATH": f"{HERE}/bin:{os.environ['PATH']}", "FAKE_STATE": str(HERE)}


def install_fakes():
    (HERE / "bin").mkdir()
    fakes = {"sbatch": "scheduler", "qsub": "scheduler", "srun": "launcher", "mpiexec": "launcher",
             "scontrol": "scontrol", "taskset": "taskset"}
    for name, fake in fakes.items():
        shutil.copy(PROJECT / "fixtures" / "fakes" / fake, HERE / "bin" / name)
    (HERE / "bin" / "module").symlink_to(shutil.which("true"))


def run(command, **env):
    return subprocess.run(command, env={**ENV, **env}, capture_output=True, text=True)


def recorded(name):
    return [line.split("|") for line in (HERE / name).read_text().splitlines()]


def submit(kit, *arguments, **env):
    """Returns how submit.sh ended, and each submitted script with the id that it waits for."""
    (HERE / "submitted").write_text("")
    result = run([kit.relative_to(HERE) / "submit.sh", *arguments], **env)
    jobs = []
    for _, folder, *options, script in recorded("submitted"):
        assert Path(folder) == kit == Path(script).parent
        after = re.search(r"afterok:(\S+)", " ".join(options))
        jobs.append((Path(script).name, after and after[1]))
    return result, jobs


def machines_asked_for(script):
    """Returns the number of machines, and the MiB on each."""
    text = script.read_text()
    chunks = re.findall(r"(\d+):ncpus", text) or re.findall(r"--nodes=(\d+)", text)
    return sum(map(int, chunks)), int(re.search(r"mem=(\d+)", text)[1])


def run_job(script, machines, **env):
    hosts = [f"node{number}" for number in range(machines)]
    (HERE / "nodes").write_text("".join(f"{host}\n{host}\n" for host in hosts))
    (HERE / "processes").write_text("")
    result = run(["bash", script], JOBKIT_DIR=str(script.parent),
                 SLURM_SUBMIT_DIR=str(HERE), SLURM_JOB_NODELIST=",".join(hosts),
                 PBS_O_WORKDIR=str(HERE), PBS_NODEFILE=str(HERE / "nodes"), **env)
    return result, recorded("processes")


def expand(core_list):
    for part in core_list.split(","):
        first, _, last = part.partition("-")
        yield from range(int(first), int(last or first) + 1)


def check_job(script, computation, machine):
    """Checks a job's cores and memory, and returns the steps that it was told to run."""
    machines, mib = machines_asked_for(script)
    result, processes = run_job(script, machines)
    assert result.returncode == 0, result.stderr
    assert len(processes) == computation["processes"]

    threads = computation["threads_per_process"]
    cores = [(host, core) for host, _, core_list, *_ in processes for core in expand(core_list)]
    assert len(cores) == len(set(cores)) == len(processes) * threads
    assert all(core < machine["memory_groups"] * machine["cores_per_group"] for _, core in cores)

    hosts = [process[0] for process in processes]
    needed = max(map(hosts.count, hosts)) * computation["gib_per_process"] * 1024
    assert needed <= mib <= machine["memory_groups"] * machine["gib_per_group"] * 1024
    assert len(set(hosts)) == machines

    (thread_count, program, steps, *words), = {(each[1], *each[3:]) for each in processes}
    assert (int(thread_count), program, words) == (threads, "./ocean", AWKWARD_WORDS)
    restart, first, last, count = map(int, steps.split(" "))
    assert (restart, count) == (first - 1, last - first + 1)
    return range(first, last + 1)


def check_chain(kit, computation, machine, job_count):
    result, jobs = submit(kit)
    assert result.returncode == 0, result.stderr
    assert jobs == [(f"job-{n}.sh", str(99 + n) if n > 1 else None) for n in range(1, job_count + 1)]

    parts = [check_job(kit / script, computation, machine) for script, _ in jobs]
    assert [step for part in parts for step in part] == list(range(1, computation["steps"] + 1))
    assert all(part[-1] % computation["checkpoint_every"] == 0 for part in parts[:-1])


def check_failures(kit, job_count):
    # A job fails if its program does, or the next job would start without a checkpoint.
    script = kit / "job-1.sh"
    machines, _ = machines_asked_for(script)
    assert run_job(script, machines, FAKE_EXIT="7")[0].returncode == 7
    result, processes = run_job(script, machines - 1)
    assert (result.returncode, processes) == (1, [])

    result, jobs = submit(kit, FAKE_REFUSES="102")
    assert (result.returncode, jobs) == (1, [("job-1.sh", None)])
    assert result.stderr.endswith("submit.sh 2 101\n"), result.stderr
    assert submit(kit, "2", "55")[1][:2] == [("job-2.sh", "55"), ("job-3.sh", "101")]
    assert submit(kit, str(job_count))[1] == [(f"job-{job_count}.sh", None)]

    for number in ["0", "02", "x", "", str(job_count + 1), "9" * 30]:
        result, jobs = submit(kit, number)
        assert (result.returncode, jobs) == (2, []), number


def main():
    install_fakes()
    computation = json.loads((EXAMPLES / "ocean.json").read_text())
    steps = "{restart_step} {first_step} {last_step} {step_count}"
    computation.update(command=["./ocean", steps, *AWKWARD_WORDS], processes=53, steps=10_007)
    (HERE / "ocean.json").write_text(json.dumps(computation))
    result = run([os.environ["PROGRAM"], "ocean.json", EXAMPLES / "aurora.json",
                  EXAMPLES / "boreas.json", "--out", KITS])
    assert result.returncode == 0, result.stderr

    for name, kind, job_count in [("aurora", "standard", 5), ("boreas", "compute", 3)]:
        machine = json.loads((EXAMPLES / f"{name}.json").read_text())["machines"][kind]
        check_chain(KITS / name, computation, machine, job_count)
        check_failures(KITS / name, job_count)


main()
