# Reviews

## 2027-01-06, at 9c220fe
One bug. Each case below starts from `timeline create ep; timeline insert ep 0 1 0 1000`.

### Bug: a read error on either copy of the header locks the user out of the timeline
**Input.** The read of one copy fails with EIO, as it does on a bad sector, and the rest of the file
is sound. `when=2` fails the spare's read, and `when=1` the main copy's:

    strace -f -o /dev/null -P "$PWD/ep" -e inject=pread64:error=EIO:when=2 timeline check ep

**Right answer.** The warning about one copy, `ok samples 1000 …` and exit code 0, and the other
commands work too. README.md says that either copy is enough: "If one can't be read, `check` says so
on standard error, with its usual output and exit code, and the next edit rewrites it." NOTES.md
says that the other copy is used. That's what happens when a copy's bytes are only garbled.

**What it did.** `check`, `info`, `at`, `list` and `cut` each printed `timeline: "ep": the system
reported an error` and gave exit code 2, even when the main copy had just been read well. As `list`
fails, README.md's way to copy the clips to a new file can't be used either.

### For the owner to decide
Each was seen, and could hurt a user, but is documented or could fairly be wanted.
1. **NOTES.md's open question is real, and loses the whole file.** Fail an edit's fourth sync (exit
   code 4), garble the main copy, fail the next edit's second sync (2), and put the old spare back.
   The next edit then writes the spare first. With that write torn and the unsynced main copy lost,
   `list` says that neither copy can be read. The cache and the power cut were played by hand.
2. **An edit that waits for the lock can go to a file that has been replaced.** While
   `insert ep 0 7 0 5` waits, run `mv ep old; mv new ep`. It prints `samples 1005 edits 2` and gives
   0, but the clip is in `old`, and not in `ep`. With just `mv new ep`, it fails with 2.
3. **If the disk loses the main copy's write, but reports it synced, the edit silently goes.** After
   `cut ep 0 10`, put the earlier first 4096 bytes back. `check` says `ok samples 1000` with no
   warning, though the spare has the acknowledged edit.
4. **A feeder that dies before it flushes looks like a success.** If it had buffered `begin` and its
   edits, `apply` gets no input, prints `samples 1000 edits 1` and gives 0. Nothing changes, but only
   the count of edits tells that line from an acknowledgement. And without `begin`, the whole lines
   that arrived are saved, as README.md warns.
5. **A file that has lost its last byte can't be listed,** though only the history uses that page.
   `at`, `list` and `info` give 3, so the clips can't be copied out. If that byte is garbled instead,
   `list` works.
6. **`undo` and `redo` can swap a sound timeline for a damaged one, and give 0,** if the damage is
   below that version's top page. `list` then gives 3.
7. **Damage in the history can stop edits even after `forget`.** Garble byte 20500, and `cut ep 0 1`
   gives 3, both before and after a `forget` that gives 0.
8. **An edit that gave 4 can appear after `info` showed it absent,** if the main copy is then damaged.
9. **Readers can starve an edit.** On five million clips, four loops of `check` held a cut up for
   29 s, which was until they stopped.

### Tried, with nothing else found
- About 540,000 commands against a separate model of the clips and the history: every kind of edit,
  on and beside clip boundaries, with fanouts from 4 to 170, limits from 0 to 1000, numbers up to
  2^63 - 1, and `check` after each change. No single edit read over 48 pages, in up to 7 levels.
- A kill, an I/O error and a full disk at each write and sync of `cut`, `move`, `undo`, `redo` and
  `forget`, with either copy of the header garbled or neither. A flipped bit in each page of a file.
- Moves, cuts and undos in five million clips, a batch of 200,000 moves there (4.5 s), 1000 steps
  both ways, and the file's size over repeated fills and cuts.
- Odd numbers, line endings and file names, closed and full streams, a chain of links, `list` piped
  into `apply` on one file, and 200 moves racing 200 checks.

## 2027-01-06, second review, at 209fcac
One more bug, which takes a rare input. The code hasn't changed, so all of the above still stands.
Unless it says otherwise, each case starts from `timeline create ep; timeline insert ep 0 1 0 1000`.

### Bug: an archive that holds a timeline can be taken for one, and destroyed
**Input.** A tar file, named by mistake, in which the timeline begins at byte 4096. It does when it
follows one file of 2561 to 3072 bytes:

    head -c 3000 README.md > notes; head -c 1000000 /dev/urandom > audio
    tar cf ep.tar notes ep audio
    timeline forget ep.tar

**Right answer.** Exit code 3, with the archive untouched. README.md gives that code for "The file is
damaged, or isn't a timeline. Nothing changed". That's what happens if `notes` has 3073 bytes.

**What it did.** It printed `samples 1000 edits 2` and gave 0, with no warning. It wrote over the
archive's start and cut it from 1,034,240 bytes to 28,672, so `notes` and `audio` are gone. If the
timeline inside is new and empty, `check` says `ok`, and `insert` destroys the archive in the same
way. If it has had a second step, `forget` and `undo` give 3, but `info` and `history` still give 0.

### For the owner to decide
Each was seen, and could hurt a user, but is documented or could fairly be wanted.
1. **A backup that's copied during edits is often damaged.** With 200,000 clips and a loop of cuts,
   299 of 300 copies by `cp ep backup` failed `check`, though `list` worked. With `--keep 0`, 54 of 300
   couldn't even be listed. All 90 by `flock -s ep cp ep backup` were sound. README.md doesn't say
   how to take a backup.
2. **Restoring a backup during an edit can lose both versions, and the edit is acknowledged.** Copy
   `ep` to `backup`, and cut twice. Hold `insert ep 0 7 0 5` at its third sync, and run `cp backup ep`.
   The insert gives 0, and `list` then gives 3. README.md names this gap in the proofs.
3. **One damaged leaf hides every clip from `list`.** Append 10,000 clips in one `apply` to a new file,
   and garble a byte of page 60. `list` prints no clip and gives 3, though `at` works on either side.
   The message names the page, but not the positions that are lost, and no command lists the rest.
4. **NOTES.md's open question needs only one failed sync, and not two.** In case 1 of the first review,
   kill the mending edit at its second sync instead of failing it. Neither copy can be read in the
   end, as before. The cache and the power cut were again played by hand.
5. **A lost write of the spare goes unnoticed too.** After `cut ep 0 10`, put the earlier spare back.
   `check` says `ok` with no warning. Garble the main copy, and it says `ok samples 1000`, with only
   the usual warning about one copy. The acknowledged cut is gone.
6. **README.md's commands for copying the clips mix two timelines if `new` already exists.** `create`
   complains, but the next line puts the clips before those in `new`, and gives 0.
7. **In a folder that everyone may write, with mode 1777, a file can't be edited** if it has a second
   hard link or belongs to another user. The edit gives 2, and the runtime's advice is "Remove it".

### Tried, with nothing else found
- A kill and seven kinds of error at each file, lock and stream call of `create`, `apply`, `list` and
  `check`. An error in reading the input never saved part of a batch. A limit on the file's size.
- Signals and a terminal that hangs up during a batch, streams that don't block, and input that
  arrives a byte at a time.
- About 107,000 inserts by this program and three earlier ones taking turns on a file, with kills,
  disk errors and garbled headers. Two runs left the file unreadable. In both, the program from before
  the header's fixes (d1f62a8) had written last, and the main copy was then garbled.
- Every state of a separate model of the header's writes, under kills, power cuts, failed syncs,
  damage and either copy leaving the cache. Its only bad state was case 4.
- A lost write of each of 2189 pages other than the headers. `check` found them all, and no command
  gave a wrong answer.
- 1600 inserts from 40 writers at once, 439 of them killed, and 30 racing `create`s.
- The file's size over 20,000 mixed commands at each of four limits, which leveled off. Batches that
  trim, rotate or split and cut in one place, whose time grew only with their size. Eight million
  clips, and a line of 300 MB.
- `..` after a link, hard and dangling links, a name of 255 bytes, a deleted working folder, and
  pipes and devices as the file.
