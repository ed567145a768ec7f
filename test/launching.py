#!/usr/bin/env python3
"""Checks that each process finds its rank, and that a job fails if its processes do."""
from harness import CLUSTERS, example_kit, machines_asked_for, run_job, set_up_cluster, submit

# Open MPI's, MPICH's, and that of a launcher that only speaks PMIx.
RANK_VARIABLES = ["OMPI_COMM_WORLD_RANK", "PMI_RANK", "PMIX_RANK"]


def check_every_mpi(kit):
    """Whichever MPI starts the processes, each is pinned to its own rank's cores."""
    job = submit(kit)[1][0]
    machines, _ = machines_asked_for(job.script)
    _, expected = run_job(job, machines)
    # With -V, a job inherits the rank of any process that it was submitted from.
    for inherited in [{}, dict.fromkeys(RANK_VARIABLES, "0")]:
        for variable in RANK_VARIABLES:
            result, processes = run_job(job, machines, FAKE_RANK_VARIABLE=variable, **inherited)
            assert (result.returncode, processes) == (0, expected), (variable, inherited)

        # A process that can't tell its rank mustn't guess, or all would share the same cores.
        result, processes = run_job(job, machines, FAKE_RANK_VARIABLE="UNKNOWN_RANK", **inherited)
        assert result.returncode != 0 and processes == [], inherited


def check_failures(kit):
    """A job fails if its program does, or can't start, or the next would start without a checkpoint."""
    job = submit(kit)[1][0]
    machines, _ = machines_asked_for(job.script)
    assert run_job(job, machines, FAKE_EXIT="7")[0].returncode == 7
    result, processes = run_job(job, machines - 1)
    assert (result.returncode, processes) == (1, [])
    result, processes = run_job(job, machines, FAKE_MISSING_CORE="2")
    assert (result.returncode, processes) == (1, [])
    assert "rank 0 can't have all of its cores" in result.stderr


def main():
    set_up_cluster()
    kits = {name: example_kit(name, processes=53) for name in CLUSTERS}
    for kit in kits.values():
        check_failures(kit)
    check_every_mpi(kits["boreas"])


main()
