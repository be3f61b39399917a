# timeline

`timeline` is a storage engine for a podcast editor, with a command that drives it. It keeps an
episode's *timeline*, which is a sequence of *clips*. Each clip refers to a stretch of samples in
some recording, and no audio is stored. You can insert, cut and move stretches, undo those edits,
and ask what plays at any position. Everything after an edit slides along to make room or to close
the gap.

The timeline is kept in one file, and a crash leaves each edit wholly there or wholly absent. Edits
stay cheap as the file grows: cutting five million clips out of eight million touches 29 pages of
4 KiB, and can be undone.

## Running it
Build it in the project's folder, and put it on your PATH:

    stet release -o out/timeline
    export PATH="$PWD/out:$PATH"

The examples on this page follow one another, starting in an empty folder. This one makes a
timeline, edits it and looks at the result:

    $ timeline create ep
    $ timeline insert ep 0 1 0 48000       # at 0: recording 1, from its sample 0, for 48000
    samples 48000 edits 1
    $ timeline insert ep 1000 2 7000 500   # lands inside that clip, and splits it
    samples 48500 edits 2
    $ timeline cut ep 900 300              # at 900, for 300
    samples 48200 edits 3
    $ timeline at ep 900
    recording 2 sample 7200
    $ timeline list ep                     # position, recording, start, length
    0 1 0 900
    900 2 7200 300
    1200 1 1000 47000
    $ timeline info ep
    samples 48200 edits 3
    $ timeline check ep                    # looks for damage anywhere in the file
    ok samples 48200 clips 3 levels 1 pages 1 free 3 history 9

Positions count samples from 0, and a recording is a whole number that you choose. An edit is
acknowledged by its line of output, and is durable by then. `--stats` says how many pages an edit or
a lookup touched, and `--help` lists every command.

Several commands may run at once. An edit waits until it has the file to itself, and there's no
queue, so readers that keep overlapping can hold it up for as long as they do.

### Batches
`apply` reads edits from standard input, one to a line, and saves all of them or none:

    $ printf 'cut 0 100\ninsert 0 3 0 50\n' | timeline apply ep
    samples 48150 edits 5

If a program feeds `apply`, have it put its lines between `begin` and `end`:

    $ printf 'begin\ncut 0 50\ninsert 100 3 0 50\nend\n' | timeline apply ep
    samples 48150 edits 7

If it dies before its `end`, the input is incomplete, and nothing changes. Without `begin`, a last
edit that lacks its newline is incomplete too, but **a batch that stops early at a line's end can't
be noticed**, and the lines that arrived are saved. A program that dies before it sends anything,
even its `begin`, looks like an empty batch. Then `apply` changes nothing, prints what `info` does
and gives 0.

### Undo and redo
Each saved `insert`, `cut`, `move` or `apply` is one *step*, which you can take back, even after a
restart:

    $ timeline cut ep 150 40000
    samples 8150 edits 8
    $ timeline undo ep                     # the same clips as before the cut
    samples 48150 edits 9
    $ timeline history ep                  # the steps each way, and the limit
    undo 5 redo 1 keep 100
    $ timeline redo ep
    samples 8150 edits 10
    $ timeline undo ep
    samples 48150 edits 11
    $ timeline forget ep                   # drops every step, and frees its space
    samples 48150 edits 12

A new step drops all that could be redone, and the oldest step if the file is at its limit. That's
100 unless you give `create` a `--keep N`, from 0 to 1000. `undo`, `redo` and `forget` each count as
an edit. In `check`'s line, `history` is the number of pages that are held only for steps. A file
from the version that had no history opens with no steps and a limit of 100. After its next edit,
that version refuses it.

### Moves
To reorder segments, `move FILE POSITION LENGTH TO` moves the LENGTH samples that begin at POSITION:

    $ timeline create talk
    $ printf 'insert 0 1 0 1000\ninsert 1000 2 0 500\ninsert 1500 3 100 300\n' | timeline apply talk
    samples 1800 edits 3
    $ timeline move talk 900 700 200       # at 900, for 700, to just before what's now at 200
    samples 1800 edits 4
    $ timeline list talk
    0 1 0 200
    200 1 900 100
    300 2 0 500
    800 3 100 100
    900 1 200 700
    1600 3 200 200

TO is a position in the timeline as it is before the move, and the timeline's length puts the
stretch last. It can't be inside the stretch, or at either of its ends. `move POSITION LENGTH TO` is
also a line for `apply`. A move counts as one edit, and touches few pages however much it moves.

### Exit codes
| Exit code | Meaning |
|-|-|
| 0 | Done |
| 1 | Refused: it's past the end, the timeline would be too long, a move is onto itself, or there's nothing to undo or redo. Nothing changed |
| 2 | A bad argument or line, incomplete input, or the file can't be read or written. No edit was made |
| 3 | The file is damaged, or isn't a timeline. Nothing changed |
| 4 | The disk failed after an edit's pages were synced. As after a kill, it may have been made |

After a kill or exit code 4, `info` says whether the edit is there now. That only becomes final with
the next acknowledged edit, so check the count of edits on that one's line too.

## When a file is damaged
A command that needs a damaged page says so, gives exit code 3 and changes nothing.

### The header
The file has two copies of its header, and either is enough, since a power cut can tear one. If one
is garbled or gives a read error, `check` says so on standard error, with its usual output and exit
code. The next edit *mends* it, by rewriting both. A read error gives 2 if neither copy can be used,
or on another page that's needed.

**The promise covers faults in one copy of the header until its mend finishes.** If the other copy
has a fault too before then, the file may be lost.

### Other pages
One damaged leaf of the tree stops `list` altogether, though `at` still works elsewhere. Damage in
free space or in the history stops the edits that reach it, though the timeline is whole.

### A short file
In a file that's shorter than its header says, `at`, `list`, `info` and `history` answer as usual,
unless they need a page that's wholly or partly missing. Then they give 3, with no answer. `check`
and every edit give 3, and so does any command if the file is too short for both headers.

### Copying the clips to a new file
If `list` still works on a damaged or short file, you can go on in a new one:

    $ timeline create new &&
        { echo begin; timeline list ep && echo end; } |
        sed '/^[0-9]/s/^/insert /' | timeline apply new
    samples 48150 edits 5

If `new` already exists, that stops at `create`. If `list` fails, there's no `end`, and nothing is
saved. The new file counts one edit for each clip.

### A file that isn't a timeline
An archive, such as a tar file, can hold a timeline that begins at its byte 4096. So a file isn't a
timeline if it doesn't begin with a readable header, and a timeline with both headers begins at that
byte. Every command that opens it says so, gives 3 and changes nothing. A real timeline whose first
4096 bytes are zeros or noise still opens.

**The rule needs both of the inner headers to be readable.** If the second is damaged or cut off,
the archive looks like a timeline that has lost its main copy, and an edit can destroy it. A file
that *begins* with a timeline is one too, and an edit drops whatever follows its last page.

## Backups
Copy the file while you hold the lock that the commands use:

    $ flock -s ep cp ep backup     # takes a backup
    $ flock ep cp backup ep        # restores it

The backup is sound, and has every edit that was acknowledged before it began. **Don't make a plain
copy, in either direction, while commands run.** It can mix pages from before and after an edit, and
nothing warns you: the backup is then damaged, or a restore ruins the file.

`cp` doesn't make its copy durable, so run `sync` before you count on either to survive a power cut.
And `flock` makes an empty `ep` if there's none, which `cp` would put over your backup, so give each
backup a new name.

## How it works
The file is a balanced tree of pages. Its leaves hold the clips, and its branches count the samples
beneath them.

- **Edits** (src/tree.stet) copy the nodes on their path to unused pages. A cut opens only the nodes
  at its two ends and their neighbors, and drops the subtrees between them unread. A move splits the
  tree in three places and joins the parts in their new order, so it too leaves the rest unread.
- **A commit** (src/store.stet) first makes sure that the file's name is durable, and that both
  copies of the header have the last commit. It then writes those pages, the spare copy and the main
  copy, and syncs after each of the three. There's no log to replay.
- **Recovery** (src/recovery.stet) decides which copies a commit rewrites first, and in what order.
  A mend rewrites the unreadable copy, and then the other. Headers count the mends, so if one is
  interrupted, the next edit knows which copy to write first.
- **A step** (src/history.stet) has the root of a neighboring version, and two lists: the pages that
  only that version uses, and those that only this one does. Taking the step swaps them, and
  dropping it frees the first. Neither reads a list.
- **The history** (src/stacks.stet) is a stack of steps each way. A stack has its two ends on one
  page, with links to the steps between them.
- **Free space** (src/free_space.stet) has one entry for a dropped subtree, step or stack, which is
  opened a page at a time as later edits need room.
- **Each link** (src/page.stet) has the checksum of the page that it leads to.

## What's proved, and what's only tested
The proofs are about the bytes of the file, for a tree of any height. They read it as a plain list
with one item for each sample (src/sound.stet). The history is read as a list of clips for each
version (src/versions.stet). A file is *intact* if every sample of every version can be reached,
every total is right, each step's lists match its trees, and every page is in the tree, in the
history or free, exactly once (src/safety.stet). A *commit* saves an edit: it writes some new pages,
and then replaces the old header with a new one.

### Proved
- **Lookups.** If a lookup or a listing gives an answer, it's what the file has at those positions.
  It never comes from a page of the tree that has the wrong checksum, height or total. A listing has
  just the current version's clips. A lookup is only refused past the end, and reads at most the two
  headers and one page on each level, and one more if the main copy is unreadable.
- **Edits.** On an intact file, the pages and header that an edit commits hold just what a plain
  list of samples would after the same inserts, cuts and moves. With them the file is intact again,
  and a new file is intact too. So totals stay right, and no page is used twice or lost.
- **Moves.** In that list, a move loses no sample and repeats none. The stretch keeps its own order,
  and so does everything else. It ends up just before the sample that was at TO, or last.
- **Undo and redo are exact.** On an intact file, `undo` brings back the very clips from before the
  step, with their boundaries, and `redo` those from after it. A new step drops only what could be
  redone and what's past the limit. `forget` drops every step, and changes no clip. `undo`, `redo`
  and `forget` each leave the file intact, keep its limit and count as one edit.
- **An unfinished commit's pages do no harm.** On an intact file, each new page has a place of its
  own. Whatever bytes end up in those places, the old header still leads to an intact file, with the
  same clips in every version, even one that the commit drops.
- **What a commit writes.** It writes its new pages and the two copies of the header, each in its
  place, and nothing else. It only trims what's past the old header's last page. The bytes of a page
  or a header decode to what was put in them. Nothing but a commit changes a file that exists.
- **Its order.** The new pages are written and synced, then the spare copy of the new header, and
  then the main copy. Only then is the edit acknowledged. An edit that's refused, or that reports
  damage, writes nothing.
- **A failed commit.** If it says that no edit was made, it hasn't written the new header. It only
  says that the edit may have been made once its pages have been synced.
- **Refusals.** An edit is only refused if it reaches past the end, makes the timeline too long, or
  moves a stretch onto itself. In a batch, that's judged after the edits before it. `undo` and `redo`
  are only refused if the header has no such step.
- **Archives.** No command opens a file that has no readable header at its start, and has one at
  both byte 4096 and byte 8192.
- **Short files.** A file that's shorter than its header says is never opened for an edit. What's
  proved of lookups holds for it too.
- **Locks.** A file is locked before it's read, locked exclusively before a commit writes to it, and
  never unlocked before it's closed.

### Where the proofs stop
- They suppose that nothing else changes the file while a command has it locked. They're about the
  file that the command opened, so if that's renamed while an edit waits, the edit may go with it.
  They take a copy of the header that gave a read error to be garbled.
- They say which samples play after an insert, a cut or a move, but not where its clips are split.
- They don't say that a command succeeds. One that wrongly reported damage, or panicked, would keep
  them all. So would an edit that saved a node with too many entries, which later commands would
  refuse as damaged.
- They don't model a crash. They show that the old header and the new one each lead to the right
  timeline, and the order of the writes. That a restart then finds one of those two is only tested,
  and so is the way that the next edit mends the header.
- They don't say that an answer is up to date. If the disk loses a write of the header that it
  reported as synced, the version before that edit can come back with no warning.
- They use the program's own checksum and decoders to say what a page or a header holds. Tests pin
  those to the file format. Damage that leaves a page's 32-bit checksum the same may not be noticed.
- They begin after the command line and the input are parsed, and end before the output is worded.

### Checked at run time
Every read of a tree's page checks its checksum, its height, its number of entries, and that they
add up to the total that its parent has for it. `check` does that for the tree of every version. It
also checks that nodes are at least half full, that each step's lists match its trees, and that
every page is in the tree, in the history or free, exactly once.

### Only tested
- **Valid commands succeed, and split clips in the right places.** Edits and lookups are compared
  with a plain list of samples, on random edits and on every possible cut of a small tree. Random
  mixes with `undo`, `redo` and `forget` are compared with a list of every version's clips. Random
  moves, and every possible move in two small trees, give the clips that a cut and inserts by hand
  would.
- **A crash leaves an edit wholly present or absent,** along with its change to the history. The
  edit is kept once it's acknowledged, and is absent if its exit code says that none was made. Tests
  simulate kills, power cuts, torn writes and failing disks at each file operation, and kill the
  built program at random moments. They also cut the power after an edit of a file that was just
  copied or moved, or is reached through a link.
- **That still holds with either copy of the header damaged.** Tests fail three edits in a row at
  each write and sync, interrupt mends, and mix failures, power cuts and damage at random. One
  searches the states that the two copies can reach, when either may also leave the system's cache.
  There either copy may be garbled, or one may be garbled and give read errors that come and go.
- **Damage stops only the commands that it should.** `check` finds each kind. A read error on one
  copy of the header acts as garbling does, and one on another page stops just the commands that
  read it. Damage in the history doesn't stop `at`, `list` or `info`, and a timeline opens whatever
  has replaced its first page. Random files are cut short at every page, and each still answers the
  lookups whose pages it has, while `check` refuses it.
- **A batch that's cut short changes nothing,** within the limits under "Batches". Random batches
  are cut at every byte.
- **Edits stay cheap.** The tree stays balanced, and the pages that an edit touches grow only with
  the greatest height that the tree has had. That holds however large or many the steps are, up to a
  batch of a million inserts and 1000 steps dropped at once. The counts that `--stats` gives are
  compared with what a simulated disk sees, and the built program is run on a million clips.
- **Space isn't wasted.** Freed pages are reused. A step takes space, and reads in `check`, only for
  what it changed. Each edit in a batch takes memory for each level, and not for each clip.
- **Commands that run at once act as if one ran after the other,** including a slow reader that
  several edits wait for. A script runs the two commands for backups during edits of 200,000 clips.
- **A file from the version with no history opens,** and its first step leaves it no header of that
  version.
- **The command line, the output and the exit codes are as this page says.** A script runs each
  example that's shown after a `$`.
