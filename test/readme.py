#!/usr/bin/env python3
"""Runs each example in README.md as it's shown, and compares what it prints."""
import os
import re
from textwrap import dedent

from harness import EXAMPLES, HERE, PROJECT, run

# An example is an indented block that begins with `$ ` and a command.
EXAMPLE = re.compile(r"^    \$ (.*)\n((?:    .*\n|\n)*)", re.MULTILINE)


def main():
    (HERE / "examples").symlink_to(EXAMPLES)
    (HERE / "out").mkdir()
    (HERE / "out" / "jobkit").symlink_to(os.environ["PROGRAM"])

    examples = EXAMPLE.findall((PROJECT / "README.md").read_text())
    assert examples
    for command, shown in examples:
        result = run(["sh", "-c", command])
        assert (result.returncode, result.stdout, result.stderr) == (0, dedent(shown).rstrip() + "\n", ""), result


main()
