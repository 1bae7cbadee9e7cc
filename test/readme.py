#!/usr/bin/env python3
"""Runs each example in README.md, and checks that it prints just what's shown there."""
import os
import re
import shutil
import subprocess
from pathlib import Path
from textwrap import dedent

PROJECT = Path(__file__).resolve().parent.parent
EXAMPLE = r"^    (tmp/antenna-track (?:.*\\\n)*.*)\n\nIt prints:\n\n((?:    .*\n|\n)+)"


def main():
    shutil.copytree(PROJECT / "example", "example")
    os.mkdir("tmp")
    os.symlink(os.environ["PROGRAM"], "tmp/antenna-track")

    readme = (PROJECT / "README.md").read_text(encoding="utf-8")
    examples = re.findall(EXAMPLE, readme, re.MULTILINE)
    assert len(examples) == readme.count("\n    tmp/antenna-track ") > 0
    for command, shown in examples:
        printed = subprocess.check_output(command, shell=True).decode()
        assert printed + "\n" == dedent(shown), printed


if __name__ == "__main__":
    main()
