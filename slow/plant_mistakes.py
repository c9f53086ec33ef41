#!/usr/bin/env python3
"""Plants each mistake in mistakes.txt in a copy of the last commit, and sees that it's caught.

Run it from the project's top. Given a word, it plants only the mistakes that mention it.
"""
import re
import subprocess
import sys
import tempfile
from pathlib import Path


def plant(mistake):
    heading, right, wrong = mistake.splitlines()
    file, command = heading.split(": ")
    with tempfile.TemporaryDirectory() as copy:
        subprocess.run(["git", "clone", "-q", ".", copy], check=True)
        source = Path(copy, "site/src", file)
        code = source.read_text()
        if code.count(right[2:]) != 1:
            return "OUT OF DATE"
        source.write_text(code.replace(right[2:], wrong[2:]))
        run = subprocess.run(command.split(), cwd=copy, capture_output=True, text=True)

    if run.returncode == 0:
        return "MISSED"

    # A mistake that doesn't compile has tried nothing.
    is_caught = re.search(r":\d+: (failed|this claim is false|not proved)", run.stdout + run.stderr)
    return "caught" if is_caught else "NOT TRIED"


word = sys.argv[1] if len(sys.argv) > 1 else ""
results = []
for mistake in Path("slow/mistakes.txt").read_text().strip().split("\n\n"):
    if word in mistake and not mistake.startswith("#"):
        results.append(plant(mistake))
        print(f"{results[-1]}: {mistake}\n", flush=True)

print(f"{results.count('caught')} of {len(results)} were caught.")
sys.exit(results.count("caught") < len(results))
