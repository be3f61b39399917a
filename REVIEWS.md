# Reviews

## 2027-01-06, at 9c220fe
One bug. Each case below starts from `timeline create ep; timeline insert ep 0 1 0 1000`.

### Bug: a read error on either copy of the header locks the user out of the timeline
**Input.** The read of one copy fails with EIO, as it does on a bad sector, and the rest of the file
is sound. `when=2` fails the spare's read, and `when=1` the main copy's:

    strace -f -o /dev/null -P "$PWD/ep" -e inject=pread64:error=EIO:when=2 timeline check ep

**Right answer.** The warning about one copy, `ok samples 1000 …` and exit code 0, and the other
commands work too. README.md says that either copy is enough: "If one can't be read, `check` says so
on standard error, with its usual output and exit code, and the next edit rewrites it." NOTES.md
says that the other copy is used. That's what happens when a copy's bytes are only garbled.

**What it did.** `check`, `info`, `at`, `list` and `cut` each printed `timeline: "ep": the system
reported an error` and gave exit code 2, even when the main copy had just been read well. As `list`
fails, README.md's way to copy the clips to a new file can't be used either.

### For the owner to decide
Each was seen, and could hurt a user, but is documented or could fairly be wanted.
1. **NOTES.md's open question is real, and loses the whole file.** Fail an edit's fourth sync (exit
   code 4), garble the main copy, fail the next edit's second sync (2), and put the old spare back.
   The next edit then writes the spare first. With that write torn and the unsynced main copy lost,
   `list` says that neither copy can be read. The cache and the power cut were played by hand.
2. **An edit that waits for the lock can go to a file that has been replaced.** While
   `insert ep 0 7 0 5` waits, run `mv ep old; mv new ep`. It prints `samples 1005 edits 2` and gives
   0, but the clip is in `old`, and not in `ep`. With just `mv new ep`, it fails with 2.
3. **If the disk loses the main copy's write, but reports it synced, the edit silently goes.** After
   `cut ep 0 10`, put the earlier first 4096 bytes back. `check` says `ok samples 1000` with no
   warning, though the spare has the acknowledged edit.
4. **A feeder that dies before it flushes looks like a success.** If it had buffered `begin` and its
   edits, `apply` gets no input, prints `samples 1000 edits 1` and gives 0. Nothing changes, but only
   the count of edits tells that line from an acknowledgement. And without `begin`, the whole lines
   that arrived are saved, as README.md warns.
5. **A file that has lost its last byte can't be listed,** though only the history uses that page.
   `at`, `list` and `info` give 3, so the clips can't be copied out. If that byte is garbled instead,
   `list` works.
6. **`undo` and `redo` can swap a sound timeline for a damaged one, and give 0,** if the damage is
   below that version's top page. `list` then gives 3.
7. **Damage in the history can stop edits even after `forget`.** Garble byte 20500, and `cut ep 0 1`
   gives 3, both before and after a `forget` that gives 0.
8. **An edit that gave 4 can appear after `info` showed it absent,** if the main copy is then damaged.
9. **Readers can starve an edit.** On five million clips, four loops of `check` held a cut up for
   29 s, which was until they stopped.

### Tried, with nothing else found
- About 540,000 commands against a separate model of the clips and the history: every kind of edit,
  on and beside clip boundaries, with fanouts from 4 to 170, limits from 0 to 1000, numbers up to
  2^63 - 1, and `check` after each change. No single edit read over 48 pages, in up to 7 levels.
- A kill, an I/O error and a full disk at each write and sync of `cut`, `move`, `undo`, `redo` and
  `forget`, with either copy of the header garbled or neither. A flipped bit in each page of a file.
- Moves, cuts and undos in five million clips, a batch of 200,000 moves there (4.5 s), 1000 steps
  both ways, and the file's size over repeated fills and cuts.
- Odd numbers, line endings and file names, closed and full streams, a chain of links, `list` piped
  into `apply` on one file, and 200 moves racing 200 checks.
