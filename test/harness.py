"""Writes kits with the built program, submits them to fake schedulers, and runs their jobs."""
import json
import os
import re
import shlex
import shutil
import subprocess
import sys
import tempfile
from collections import namedtuple
from pathlib import Path

PROJECT = Path(__file__).resolve().parent.parent
EXAMPLES = PROJECT / "examples"
FIXTURES = PROJECT / "fixtures"
HERE = Path.cwd()
KITS = HERE / "it's my kits"
CLUSTERS = ["aurora", "boreas"]  # One has Slurm, and the other PBS.
ENV = {"PATH": f"{HERE}/bin:{os.environ['PATH']}", "HOME": str(HERE), "FAKE_STATE": str(HERE),
       "FAKE_RANK_VARIABLE": "PMI_RANK", "FAKE_JOB_CORES": "8-19"}
# Each command, with the file in fixtures/fakes that stands in for it.
FAKES = {"sbatch": "scheduler", "qsub": "scheduler", "srun": "launcher", "mpiexec": "launcher",
         "scontrol": "scontrol", "taskset": "taskset"}
# A base for `example_kit`: one job of two processes, on one whole machine.
SHORT_RUN = {"processes": 2, "hours": 1, "whole_machines": True, "setup": []}
# Setup lines that leave the shell in a state that could upset the rest of a job.
SHELL_STATES = [":", "set -C", "set +e", "set -fu -o pipefail", "set -a", "IFS=1", "set -- a b"]

Job = namedtuple("Job", "script text after env presets")
Process = namedtuple("Process", "host folder threads cores command")


def install_fakes(names=FAKES):
    (HERE / "bin").mkdir()
    for name in names:
        shutil.copy(FIXTURES / "fakes" / FAKES[name], HERE / "bin" / name)


def set_up_cluster():
    """Gives the researcher every fake, a `module` that does nothing, and a login profile."""
    install_fakes()
    (HERE / "bin" / "module").symlink_to(shutil.which("true"))
    write_profile()


def write_profile(*lines):
    """Writes the researcher's login profile. It always finds the fakes, as the system's may not."""
    (HERE / ".bash_profile").write_text("\n".join([f"PATH={shlex.quote(ENV['PATH'])}", *lines, ""]))


def run(command, /, cwd=HERE, **env):
    return subprocess.run(command, cwd=cwd, env={**ENV, **env}, stdin=subprocess.DEVNULL,
                          capture_output=True, text=True)


def recorded(name):
    return (HERE / name).read_text().splitlines()


def program_variables():
    """Returns the variables that the last process was started with."""
    return dict(entry.split("=", 1) for entry in (HERE / "environment").read_text().split("\0")[:-1])


def example(name):
    return json.loads((EXAMPLES / f"{name}.json").read_text())


def write_kits(computation, clusters):
    """Returns a new folder that has the clusters' kits."""
    KITS.mkdir(exist_ok=True)
    folder = Path(tempfile.mkdtemp(dir=KITS))
    files = [HERE / f"description-{number}" for number in range(1 + len(clusters))]
    for file, description in zip(files, [computation, *clusters]):
        file.write_text(json.dumps(description))
    result = run([os.environ["PROGRAM"], *files, "--out", folder])
    assert result.returncode == 0, result.stderr
    return folder


def example_kit(name, base={}, /, **changes):
    """Returns a new kit for examples/ocean.json, on the example cluster with this name.

    The fields in `base`, and then those in `changes`, replace the computation's. Two more can be
    given: `setup` is the researcher's setup lines, and `queues` replaces the cluster's queues.
    """
    computation, cluster = {**example("ocean"), **base, **changes}, example(name)
    if "setup" in computation:
        computation["clusters"] = {name: {"setup": computation.pop("setup")}}
    if "queues" in computation:
        cluster["queues"] = computation.pop("queues")
    return write_kits(computation, [cluster]) / name


def real_kit(processes, threads, *, numbering, cores_per_group, gib=1, scheduler="slurm", shared=False,
             setup=()):
    """Returns a new kit to run on this very machine, which is described as two memory groups.

    Each of its processes prints the cores that its threads may run on.
    """
    machine = {"count": 1, "memory_groups": 2, "cores_per_group": cores_per_group,
               "gib_per_group": 9, "core_numbering": numbering}
    queue = {"name": "all", "machine": "this", "time_limit_hours": 1, "price_per_core_hour": 1,
             "shared": shared}
    cluster = {"name": "here", "scheduler": scheduler, "charge_unit": "SU", "setup": setup,
               "machines": {"this": machine}, "queues": [queue]}
    command = [sys.executable, str(FIXTURES / "show_threads.py"), str(threads)]
    computation = {"name": "run", "command": command, "processes": processes,
                   "threads_per_process": threads, "gib_per_process": gib, "hours": 1}
    return write_kits(computation, [cluster]) / "here"


def expand(core_list):
    """Returns the cores in a list that's written as taskset reads it, such as 0-3,8."""
    ends = [part.split("-") for part in core_list.split(",")]
    return [core for pair in ends for core in range(int(pair[0]), int(pair[-1]) + 1)]


def submitted():
    records = map(json.loads, recorded("submitted"))
    return [Job(**{**each, "script": Path(each["script"])}) for each in records]


def submit(kit, /, *arguments, **env):
    """Returns how submit.sh ended, and the jobs that the scheduler took."""
    (HERE / "submitted").write_text("")
    result = run([kit.relative_to(HERE) / "submit.sh", *arguments], **env)
    jobs = submitted()
    assert all(job.script.parent == kit for job in jobs)
    return result, jobs


def links(jobs):
    """Returns each job's script, with the id that it waits for."""
    return [(job.script.name, job.after) for job in jobs]


def advice(result):
    """Returns the command that submit.sh gave for going on."""
    return result.stderr.partition("run: ")[2]


def machines_asked_for(script):
    """Returns the number of machines, and the MiB on each."""
    text = script.read_text()
    chunks = re.findall(r"(\d+):ncpus", text) or re.findall(r"--nodes=(\d+)", text)
    return sum(map(int, chunks)), int(re.search(r"mem=(\d+)", text)[1])


def run_job(job, machines, **env):
    """Starts a job as its scheduler would: from a copy of its script, by that script's #! line, in
    another folder, and with only the variables that were passed on."""
    spooled = HERE / "spooled"
    spooled.write_text(job.text)
    spooled.chmod(0o700)
    hosts = [f"node{number}" for number in range(machines)]
    (HERE / "nodes").write_text("".join(f"{host}\n{host}\n" for host in hosts))
    (HERE / "processes").write_text("")
    allocation = {"SLURM_JOB_NODELIST": ",".join(hosts), "PBS_NODEFILE": str(HERE / "nodes")}
    result = run([spooled], cwd=HERE / "bin", **{**job.env, **allocation, **env})
    lines = [line.split("|") for line in recorded("processes")]
    return result, [Process(*fields[:4], tuple(fields[4:])) for fields in lines]
