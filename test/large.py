#!/usr/bin/env python3
# Runs the built program on a million clips, with a history and without, and counts the pages that
# single edits touch.
import os
import random
import subprocess

CLIPS = 1_000_000
LENGTH = 4800
PAGE_SIZE = 4096


def run(*arguments, lines=()):
    command = [os.environ["PROGRAM"], "--stats", *map(str, arguments)]
    return subprocess.run(command, input="".join(lines), capture_output=True, text=True, check=True)


def touching(most_read, most_written, *arguments):
    done = run(*arguments)
    _, _, read, _, written = done.stderr.split()
    assert int(read) <= most_read and int(written) <= most_written, (arguments, done.stderr)
    return done.stdout


def fill():
    run("apply", "ep", lines=(f"insert {n * LENGTH} {n} 100 {LENGTH}\n" for n in range(CLIPS)))


def expect_plays(position, original):
    expected = f"recording {original // LENGTH} sample {100 + original % LENGTH}\n"
    assert touching(5, 0, "at", "ep", position) == expected, position


total = CLIPS * LENGTH
rng = random.Random(1)
run("create", "ep", "--keep", 0)
fill()
size = os.path.getsize("ep")
assert run("check", "ep").stdout.startswith(f"ok samples {total} clips {CLIPS} levels 3 ")
assert run("list", "ep").stdout == "".join(f"{n * LENGTH} {n} 100 {LENGTH}\n" for n in range(CLIPS))

for _ in range(20):
    boundary = rng.randrange(1, CLIPS) * LENGTH
    expect_plays(boundary - 1, boundary - 1)
    expect_plays(boundary, boundary)
    touching(8, 10, "insert", "ep", boundary + 7, CLIPS, 0, 3)
    touching(10, 10, "cut", "ep", boundary + 7, 3)

# This cuts all but a few of some 12,000 pages.
touching(16, 12, "cut", "ep", 1_000_001, total - 2_000_002)
expect_plays(1_000_000, 1_000_000)
expect_plays(1_000_001, total - 1_000_001)
assert run("check", "ep").stdout.startswith("ok samples 2000002 ")

touching(8, 6, "cut", "ep", 0, 2_000_002)
fill()
assert os.path.getsize("ep") < size * 1.02, "the space that was cut should have been reused"
assert run("check", "ep").stdout.startswith(f"ok samples {total} ")

# With a history, the batch and the cut are each one step.
os.remove("ep")
run("create", "ep", "--keep", 1000)
fill()
clips = run("list", "ep").stdout
assert touching(6, 6, "undo", "ep") == f"samples 0 edits {CLIPS + 1}\n"
touching(6, 6, "redo", "ep")
touching(16, 16, "cut", "ep", 1_000_001, total - 2_000_002)
touching(6, 6, "undo", "ep")
assert run("list", "ep").stdout == clips

# Each move takes a third of the clips past another third, and splits three.
third = CLIPS // 3 * LENGTH
for _ in range(5):
    first, middle, last = (n * third + rng.randrange(1, LENGTH) for n in range(3))
    touching(30, 30, "move", "ep", first, middle - first, last)
    seam = first + last - middle
    expect_plays(first - 1, first - 1)
    expect_plays(first, middle)
    expect_plays(seam - 1, last - 1)
    expect_plays(seam, first)
    expect_plays(last - 1, middle - 1)
    expect_plays(last, last)
    assert run("check", "ep").stdout.startswith(f"ok samples {total} clips {CLIPS + 3} levels 3 ")
    touching(8, 8, "undo", "ep")
assert run("list", "ep").stdout == clips

for _ in range(999):
    touching(10, 14, "insert", "ep", rng.randrange(total), CLIPS, 0, 3)
for _ in range(999):
    touching(8, 8, "undo", "ep")
assert run("history", "ep").stdout == "undo 1 redo 999 keep 1000\n"
assert run("list", "ep").stdout == clips
*_, pages, _, free, _, history = run("check", "ep").stdout.split()
assert (2 + int(pages) + int(free) + int(history)) * PAGE_SIZE == os.path.getsize("ep")

# This drops 1000 undone steps, and the last of them is the batch.
touching(8, 8, "undo", "ep")
touching(8, 10, "insert", "ep", 0, 0, 0, 1)
touching(8, 10, "cut", "ep", 0, 1)
touching(8, 6, "forget", "ep")
size = os.path.getsize("ep")
fill()
assert os.path.getsize("ep") == size, "the space of the dropped steps should have been reused"
assert run("check", "ep").stdout.startswith(f"ok samples {total} ")
