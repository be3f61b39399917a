#!/usr/bin/env python3
# Runs README.md's examples in order, and expects each to print just what's shown there.
import os
import re
import subprocess
from pathlib import Path

readme = (Path(__file__).resolve().parent.parent / "README.md").read_text()
examples = re.findall(r"^    \$ (.*\n(?:      .*\n)*)((?:    [^$\n].*\n)*)", readme, re.MULTILINE)

os.mkdir("commands")
os.symlink(os.environ["PROGRAM"], "commands/timeline")
os.environ["PATH"] = os.path.abspath("commands") + os.pathsep + os.environ["PATH"]


def run(command):
    return subprocess.run(command, shell=True, capture_output=True, text=True)


for command, shown in examples:
    done = run(command)
    expected = re.sub(r"^    ", "", shown, flags=re.MULTILINE)
    assert (done.returncode, done.stdout, done.stderr) == (0, expected, ""), done

# Now that `new` exists, the commands that copy the clips into it have to stop at `create`.
[copy_clips] = [command for command, _ in examples if "timeline apply new" in command]
before = Path("new").read_bytes()
assert run(copy_clips).returncode == 2
assert Path("new").read_bytes() == before
