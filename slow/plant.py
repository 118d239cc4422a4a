#!/usr/bin/env python3
"""Plants each mistake in mistakes.txt in a copy of the project, and sees that it's caught.

    slow/plant.py           # all of them
    slow/plant.py WORD      # those with WORD in their file, title or check

A mistake that no longer applies or compiles fails too, so the list can't go stale unnoticed.
"""
import shutil
import subprocess
import sys
import tempfile
from pathlib import Path

PROJECT = Path(__file__).resolve().parent.parent


def read_mistakes():
    lines = (PROJECT / "slow/mistakes.txt").read_text().splitlines()
    lines = iter(line for line in lines if line and not line.startswith("#"))
    for line in lines:
        if line.startswith("["):
            check = line.strip("[]")
        else:
            file, title = line.split(": ", 1)
            right, wrong = (next(lines)[2:].replace("\\n", "\n") for _ in range(2))
            yield check, file, title, right, wrong


def passes(copy, *arguments):
    return subprocess.run(["stet", *arguments], cwd=copy, capture_output=True).returncode == 0


def passes_check(copy, check):
    return passes(copy, "prove") if check == "prove" else passes(copy, "test", f"site/src/{check}")


def plant(copy, check, file, right, wrong):
    path = copy / "site/src" / file
    source = path.read_text()
    if source.count(right) != 1:
        return "DOESN'T APPLY"

    path.write_text(source.replace(right, wrong))
    try:
        if not passes(copy, "check", "--fix"):
            return "DOESN'T COMPILE"
        return "MISSED" if passes_check(copy, check) else "caught"
    finally:
        shutil.copytree(PROJECT / "site/src", copy / "site/src", dirs_exist_ok=True)


def main(word=""):
    mistakes = [mistake for mistake in read_mistakes() if word in " ".join(mistake[:3])]
    caught = 0
    with tempfile.TemporaryDirectory() as folder:
        copy = Path(folder) / "project"
        shutil.copytree(PROJECT, copy, ignore=shutil.ignore_patterns(".git", "tmp", "dist"))
        for check in sorted({mistake[0] for mistake in mistakes}):
            if not passes_check(copy, check):
                sys.exit(f"{check} fails with nothing planted")

        for check, file, title, right, wrong in mistakes:
            verdict = plant(copy, check, file, right, wrong)
            caught += verdict == "caught"
            print(f"{verdict}: {title} ({file}, {check})", flush=True)

    print(f"{caught} of {len(mistakes)} were caught.")
    return 0 if mistakes and caught == len(mistakes) else 1


if __name__ == "__main__":
    sys.exit(main(*sys.argv[1:]))
