#!/usr/bin/env python3
# Takes and restores backups with README.md's own commands, while the built program keeps editing.
import os
import re
import subprocess
from concurrent.futures import ThreadPoolExecutor
from pathlib import Path

CLIPS = 200_000
LENGTH = 4800
EDITORS = 2

readme = (Path(__file__).resolve().parent.parent / "README.md").read_text()


# Returns the one command in README.md that makes this copy.
def shown(copy):
    commands = re.findall(rf"^    \$ (.*\b{copy}\b[^#\n]*)", readme, re.MULTILINE)
    assert len(commands) == 1, f"README.md should show one way to `{copy}`"
    return commands[0]


def output(*arguments, lines=()):
    command = [os.environ["PROGRAM"], *map(str, arguments)]
    done = subprocess.run(command, input="".join(lines), capture_output=True, text=True)
    assert done.returncode == 0 and done.stderr == "", (arguments, done.stderr)
    return done.stdout


# Returns the edits in a file, which has to be sound. Each one after the first batch cut a sample.
def edits_in(name):
    output("check", name)
    _, samples, _, edits = output("info", name).split()
    assert int(samples) == CLIPS * LENGTH - (int(edits) - CLIPS), name
    return int(edits)


def keep_cutting():
    while is_editing:
        position = len(acknowledged) * 7919 * LENGTH % (CLIPS // 2 * LENGTH)
        acknowledged.append(int(output("cut", "ep", position, 1).split()[-1]))


back_up, restore = shown("cp ep backup"), shown("cp backup ep")
output("create", "ep")
output("apply", "ep", lines=(f"insert {n * LENGTH} {n} 0 {LENGTH}\n" for n in range(CLIPS)))
acknowledged, is_editing = [CLIPS], True
with ThreadPoolExecutor(EDITORS) as pool:
    editors = [pool.submit(keep_cutting) for _ in range(EDITORS)]
    try:
        for _ in range(20):
            before = max(acknowledged)
            subprocess.run(back_up, shell=True, check=True)
            assert edits_in("backup") >= before
        saved = edits_in("backup")
        for _ in range(20):
            subprocess.run(restore, shell=True, check=True)
            assert edits_in("ep") >= saved
    finally:
        is_editing = False
    for editor in editors:
        editor.result()

assert len(acknowledged) > 1 + EDITORS, "some cuts should have run among the copies"
subprocess.run(restore, shell=True, check=True)
assert edits_in("ep") == saved
