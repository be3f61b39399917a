# Notes

## Rules that must always hold
1. Any position plays exactly the recording and sample that my edits put there, even on the first
   or last sample of a clip.
2. An edit changes only what I asked for. What's before it stays, and what's after it slides. A move
   loses no sample and repeats none, and both the stretch and everything else keep their order.
3. An edit that was acknowledged is never lost, one that I was told wasn't made never appears, and
   one that was interrupted is wholly there or wholly absent. That covers `undo`, `redo` and
   `forget`, and the history along with the timeline. It holds through a kill, a power cut or a
   failing disk. It also holds if either copy of the header is garbled or gives read errors later,
   and if its mend is interrupted, within the limit that README.md gives.
4. Every total in the tree is the number of samples beneath it.
5. An edit touches only a few pages for each level of the tree at its tallest, however much it cuts
   or moves, and however large or many the steps that it keeps, restores or drops.
6. No page is used twice or lost. So nothing that a kept step needs is ever written over, even by an
   edit that fails or is killed, and the space that only dropped steps needed is used again.
7. A damaged file is reported, and is never played as if it were sound. One that's shorter than its
   header says gives the right answer or exit code 3.
8. A file that's shorter than its header says is never written to. Nor is one that isn't a timeline,
   within the limit that README.md gives.
9. Wherever a batch that opens with `begin` is cut short, it changes nothing unless its `end`
   arrived.
10. Undo gives back exactly the clips that I had before that step, with the same boundaries, and
    redo exactly those that I had after it.
11. A backup that's taken as README.md shows is sound, and has every edit that was acknowledged
    before it began.

## Other rules

### Positions and clips
- A position on a boundary belongs to the clip that begins there. Nothing plays at the timeline's
  length, but a clip can be inserted there.
- An insert, a cut or a move has at least one sample. A cut or a move past the end is refused, and
  not shortened. A move that's also onto itself is refused as past the end.
- A move splits a clip only where either end of the stretch, or TO, falls inside it.
- Clips are never joined, even if a cut or a move brings two halves of one back together.
- A timeline's length, and a clip's start plus its length, are at most 2^63 - 1.

### Batches
- `apply` skips blank lines. They count in line numbers, as `begin` and `end` do.
- `begin` anywhere but first, `end` with no `begin`, and anything but blank lines after `end` are
  bad lines. `apply` stops at the first bad line, without reading on to see if the input is complete.
- A last line needs no newline if it's blank or `end`. Any other makes the input incomplete, even
  one that isn't a whole edit, such as `cut 0`.
- No edit is refused with exit code 1 until the input is known to be complete.
- With no edits, `apply` answers as `info` does even for a short file.
- `apply` holds its input and the pages that it changes in memory, as `list` does the clips.

### Steps
- The limit counts the steps both ways, and can't be changed later.
- An `apply` whose edits cancel out is still a step.

### The file
- Only `create` makes a file, and it never replaces one. No lookup writes to a file.
- The `--fanout` of `create` sets the most entries in a node. The default of 170 fills a page, and a
  smaller one makes a tall tree from few clips.
- The file never shrinks, except to drop what an unfinished edit added. Freed pages are reused
  before it grows, from the next command on, though a branch that was cut, or a list or stack of
  dropped steps, takes one command more.
- An edit syncs five times. One that mends either copy of the header, or finishes mending it, may
  sync six times.
- Each edit syncs the folder that holds the file, following any link. It can't if the user may not
  read that folder, or names the file as /dev/fd/N. An edit through /proc/self/fd/N is refused.
- In a folder with mode 1777, a file that has a second hard link, or that belongs to another user,
  can't be edited. The edit gives exit code 2.
- If output is lost, the exit code is 101, or 141 for a closed pipe. An edit has been saved by then.

### Damage
- A command only notices damage in the pages that it reads. `check` reads all that matter, stops at
  the first fault and repairs nothing.
- `undo` and `redo` read only the top page of the tree that they bring back, so damage further down
  is found later. `history` reads only the header, and `forget` reads no step.
- `forget` doesn't cure a damaged list or stack of steps. That becomes damage in free space.
- `check` warns of an unreadable copy of the header even if it goes on to find a damaged page, but
  not if the file is short.
- If the main copy is unreadable, every command needs the page at byte 8192, to tell a timeline from
  an archive. So a read error there gives 2, but it's no fault if the file ends first.

### Earlier versions
- The version that had no history also refuses, with exit code 3, any file that this one has
  created, even if it has no steps.
- A mend that an earlier version left unfinished is finished by the next edit. That version didn't
  count its mends, so the copies may be rewritten in the other order, which only matters if the power
  fails just then.
- An earlier version could leave an edit that gave exit code 2 in the spare header. The next edit
  replaces that. If the main copy is damaged first, nothing tells it from an acknowledged edit, so
  it's used.
