#!/usr/bin/env python3
# Kills the built program at random moments of its edits, and compares the file with a plain list.
import os
import random
import subprocess
import time

PROGRAM = os.environ["PROGRAM"]
KEEP = 5


def output(*arguments):
    return subprocess.run([PROGRAM, *arguments], capture_output=True, text=True, check=True).stdout


def played():
    rows = [map(int, line.split()) for line in output("list", "ep").splitlines()]
    return [(recording, start + at) for _, recording, start, length in rows for at in range(length)]


# Returns an edit's arguments, and the samples that it should leave.
def random_edit(samples, recording):
    length = rng.randint(1, 30)
    if len(samples) > 200 and rng.random() < 0.3:
        at = rng.randint(0, len(samples) - length)
        return ["cut", "ep", at, length], samples[:at] + samples[at + length :]
    if len(samples) > 2 and rng.random() < 0.3:
        first, middle, last = sorted(rng.sample(range(len(samples) + 1), 3))
        numbers = rng.choice([(first, middle - first, last), (middle, last - middle, first)])
        swapped = samples[middle:last] + samples[first:middle]
        return ["move", "ep", *numbers], samples[:first] + swapped + samples[last:]
    at = rng.randint(0, len(samples))
    inserted = [(recording, sample) for sample in range(length)]
    return ["insert", "ep", at, recording, 0, length], samples[:at] + inserted + samples[at:]


# Returns a command's arguments, and the versions that it should leave, with the current one's index.
def random_command(versions, current, recording):
    chance = rng.random()
    if chance < 0.2 and current > 0:
        return ["undo", "ep"], versions, current - 1
    if chance < 0.6 and current + 1 < len(versions):
        return ["redo", "ep"], versions, current + 1
    if chance > 0.97:
        return ["forget", "ep"], [versions[current]], 0
    arguments, edited = random_edit(versions[current], recording)
    kept = versions[: current + 1][-KEEP:]
    return arguments, kept + [edited], len(kept)


rng = random.Random(1)
output("create", "ep", "--fanout", "4", "--keep", str(KEEP))
versions, current, edits, patience = [[]], 0, 0, 0.002
for recording in range(600):
    arguments, *edited = random_command(versions, current, recording)
    process = subprocess.Popen([PROGRAM, *map(str, arguments)], stdout=subprocess.PIPE)
    time.sleep(rng.uniform(0, patience))
    process.kill()
    is_acknowledged = process.communicate()[0] != b""
    assert process.returncode in (0, -9), arguments

    # On a disk of any speed, this keeps the kills close to the moment of the commit.
    patience *= 0.9 if is_acknowledged else 1.05
    if is_acknowledged or output("info", "ep").endswith(f" edits {edits + 1}\n"):
        (versions, current), edits = edited, edits + 1
    assert played() == versions[current], arguments
    assert output("history", "ep") == f"undo {current} redo {len(versions) - 1 - current} keep {KEEP}\n"
    assert output("check", "ep").startswith(f"ok samples {len(versions[current])} ")

assert 0 < edits < 600, "some edits should have been saved, and some killed first"
