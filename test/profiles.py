#!/usr/bin/env python3
"""Runs jobs for a researcher who has a login profile, and checks what their program is given."""
import random
import shlex
import shutil

from harness import (CLUSTERS, ENV, HERE, SHORT_RUN, example, example_kit, program_variables, run_job,
                     set_up_cluster, submit, write_profile)

VALUES = ["/mine", "", "a b", "it's", '"$HOME" `id`;*', "back\\new", "é\n!\n", "-x=(1)"]
# What a profile can do to a variable, and what a program would then get if it wasn't set before.
PROFILE_LINES = [(":", None), ("unset {}", None), ("{}=/default", None), ("{}=(a b)", None),
                 ("export -n {}", None), ("export {}=", ""), ("export {}=/default", "/default"),
                 ("export {}=$'a\\n\\'b'", "a\n'b"), ("declare -ix {}=6+1", "7"),
                 ("declare -rx {}=/locked", "/locked")]
# These stop a shell before it reaches its script.
ENDINGS = ["exec dash", "exec bash", "exec true", "builtin exec sh -c :", "exit 0", "exit 3", "logout",
           "trap : EXIT; exit 0", "set -e; false", "set -n", "kill $$"]
# These don't, but leave it in an odd state.
HABITS = ["echo welcome", "cd /", "set -- a b", "set -eu", "set -aC", "read -r answer", "return",
          "exec 3> /dev/null 9>&3", "false", "export JOBKIT_DIR=/ jobkit_machines=9",
          "shopt -s extglob\nf() { case a in @(a|b)) ;; esac; }\nshopt -u extglob"]


def run_with(kit, profile, inherited={}, **submitted_with):
    """Returns how the kit's one job ended, and its program's variables, or None if that didn't run."""
    write_profile(*profile)
    (job,) = submit(kit, **submitted_with)[1]
    result, processes = run_job(job, 1, **inherited)
    return result, program_variables() if processes else None


def check_virtual_environment():
    kit = example_kit("aurora", SHORT_RUN)
    path = f"{HERE}/venv/bin:{ENV['PATH']}"
    result, got = run_with(kit, ["export DATA_DIR=/default"], PATH=path, DATA_DIR="/mine")
    assert (result.returncode, got["PATH"], got["DATA_DIR"]) == (0, path, "/mine"), (result, got)


def check_another_shell(name):
    result, got = run_with(example_kit(name, SHORT_RUN), ["exec dash"])
    assert got or result.returncode != 0, result


def check_drawn_variables(name):
    """A variable is as the setup lines left it, or else as it was submitted to Slurm, or else as
    the profile left it."""
    draws = random.Random(name)
    for habit in HABITS:
        profile, submitted_with, setup, expected = [], {}, [], {}
        for number in range(60):
            variable = draws.choice(["DATA_", "data_", "_", "BASH_MY_"]) + str(number)
            line, value = draws.choice(PROFILE_LINES)
            profile.append(line.format(variable))
            if draws.random() < 0.6:
                submitted_with[variable] = draws.choice(VALUES)
                if example(name)["scheduler"] == "slurm":
                    value = submitted_with[variable]
            if draws.random() < 0.2 and value != "/locked":
                value = draws.choice([None, "/set-up"])
                setup.append(f"unset {variable}" + (f"; export {variable}={value}" if value else ""))
            expected[variable] = value

        kit = example_kit(name, SHORT_RUN, setup=setup, whole_machines=draws.choice([False, True]))
        result, got = run_with(kit, [*profile, habit], **submitted_with)
        assert (result.returncode, result.stderr) == (0, ""), (habit, result)
        wrong = {each: (got.get(each), value) for each, value in expected.items() if got.get(each) != value}
        assert not wrong, (habit, wrong)


def check_slurm_variables():
    """Setup lines see what was submitted, and what the scheduler sets for the job outranks it."""
    kit = example_kit("aurora", SHORT_RUN, setup=['echo "$DATA_DIR"'])
    profile = ["export SLURM_JOB_NODELIST=a,b SLURM_SUBMIT_DIR=/ DATA_DIR=/default"]
    # Each bash that starts reads the file that BASH_ENV names, which is often part of the profile.
    result, got = run_with(kit, profile, SLURM_JOB_NODELIST="c,d", SLURM_SUBMIT_DIR="/", DATA_DIR="/mine",
                           BASH_ENV=HERE / ".bash_profile")
    assert (result.returncode, result.stdout) == (0, "/mine\n"), result
    assert (got["SLURM_JOB_NODELIST"], got["PWD"]) == ("node0", str(HERE)), got


def check_pbs_variables():
    """PBS starts a job with a bare PATH and the like, which a profile still has to be able to change."""
    path = f"{HERE}/site:{ENV['PATH']}"
    kit = example_kit("boreas", SHORT_RUN)
    _, got = run_with(kit, [f"PATH={shlex.quote(path)}", "unset FAKE_JOB_CORES"])
    assert got["PATH"] == path and "FAKE_JOB_CORES" not in got, got


def check_endings(name):
    """A job only succeeds if it has run the command."""
    kit = example_kit(name, SHORT_RUN)
    for ending in ENDINGS:
        result, got = run_with(kit, [ending])
        assert got or (result.returncode != 0 and "login profile" in result.stderr), (ending, result)


def check_login_state(name):
    """Setup lines have all else that the profile sets up, and it's read just once."""
    profile = ["echo read", "ulimit -Sn 200", "ulimit -Hn 300", "umask 027", "set -o pipefail",
               "declare -A hidden=([a b]=c)", "shopt -s expand_aliases", "alias greet='echo hello'",
               "trap 'echo ended' EXIT"]
    setup = ["ulimit -Sn", "ulimit -Hn", "umask", "false | true || echo piped", 'greet "${hidden[a b]}"']
    result, _ = run_with(example_kit(name, SHORT_RUN, setup=setup), profile)
    expected = "read\n200\n300\n0027\npiped\nhello c\nended\n"
    assert (result.returncode, result.stdout, result.stderr) == (0, expected, ""), result


def check_module(name):
    """module and the scheduler's commands work even if only the profile knows where they are."""
    kit = example_kit(name, SHORT_RUN, setup=["module load mine"])
    site = shutil.copytree(HERE / "bin", HERE / f"site-{name}", symlinks=True)
    (site / "modulecmd").write_text('#!/bin/sh\necho "export LOADED=$2"\n')
    (site / "modulecmd").chmod(0o700)
    hidden = [HERE / "bin" / each for each in ["module", "srun", "scontrol", "mpiexec"]]
    for each in hidden:
        each.rename(f"{each}.hidden")

    definitions = [("", None), ('module() { eval "$(modulecmd "$@")"; }', "mine"),
                   (f'where={site}; module() {{ eval "$("$where/modulecmd" "$@")"; }}', "mine")]
    for definition, loaded in definitions:
        result, got = run_with(kit, [f"PATH=$PATH:{site}", definition])
        assert (result.returncode, result.stderr, got.get("LOADED")) == (0, "", loaded), (definition, result)

    # Where sh is bash, submit.sh passes on a module function that was exported.
    _, got = run_with(kit, [f"PATH=$PATH:{site}"], {"BASH_FUNC_module%%": "() { export LOADED=exported; }"})
    assert got["LOADED"] == "exported", got

    for each in hidden:
        each.with_suffix(".hidden").rename(each)


def main():
    set_up_cluster()
    for name in CLUSTERS:
        check_login_state(name)
        check_module(name)
        check_drawn_variables(name)
        check_endings(name)
        check_another_shell(name)
    check_slurm_variables()
    check_pbs_variables()
    check_virtual_environment()


main()
