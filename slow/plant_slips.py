#!/usr/bin/env python3
"""Plants each slip of slips.txt in a copy of the project, and sees that the tests catch it.

    slow/plant_slips.py [WORD ...]    # only the slips that have one of the words in their title
"""
import re
import shutil
import subprocess
import sys
import tempfile
from collections import namedtuple
from pathlib import Path

PROJECT = Path(__file__).resolve().parent.parent
Slip = namedtuple("Slip", "title file right wrong tests")


def read_slips():
    lines = (PROJECT / "slow/slips.txt").read_text().splitlines()
    text = "\n".join(line for line in lines if not line.startswith("#"))
    for block in text.strip().split("\n\n"):
        title, *fields = block.strip().splitlines()
        yield Slip(title, *(field.split(":", 1)[1].strip() for field in fields))


def copy_project(folder):
    listing = ["git", "ls-files", "--cached", "--others", "--exclude-standard"]
    for name in subprocess.check_output(listing, cwd=PROJECT, text=True).splitlines():
        (folder / name).parent.mkdir(parents=True, exist_ok=True)
        shutil.copy(PROJECT / name, folder / name)


def run_tests(folder, tests):
    command = ["stet", "test", f"site/src/{tests}"]
    return subprocess.run(command, cwd=folder, capture_output=True, text=True, timeout=600)


def plant(folder, slip):
    """Returns whether the slip was caught, and how or why not."""
    path = folder / "site/src" / slip.file
    source = path.read_text()
    if source.count(slip.right) != 1:
        return False, f"its code is in {slip.file} {source.count(slip.right)} times"

    path.write_text(source.replace(slip.right, slip.wrong))
    run = run_tests(folder, slip.tests)
    path.write_text(source)

    # A slip that doesn't compile, or that crashes the page, says nothing about what the tests read.
    output = run.stdout + run.stderr
    failed = re.search(r'\.tests:\d+: failed: (".*")', output)
    if failed and "panicked" not in output:
        return True, f"by {failed[1]}"
    return False, "the tests passed" if run.returncode == 0 else output


def main(words):
    slips = [it for it in read_slips() if not words or any(word in it.title for word in words)]
    missed = 0
    with tempfile.TemporaryDirectory() as name:
        folder = Path(name)
        copy_project(folder)
        for tests in sorted({slip.tests for slip in slips}):
            if run_tests(folder, tests).returncode != 0:
                sys.exit(f"{tests} fails with no slip planted.")

        for slip in slips:
            is_caught, how = plant(folder, slip)
            missed += not is_caught
            print(f"{'caught' if is_caught else 'MISSED'}  {slip.title}: {how}", flush=True)

    print(f"{len(slips) - missed} of {len(slips)} slips were caught.")
    sys.exit(1 if missed or not slips else 0)


main(sys.argv[1:])
