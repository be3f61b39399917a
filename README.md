# timeline

A crash-safe storage engine for an audio episode's timeline. It keeps the clips, which are
references to stretches of recordings, in one file, as a balanced tree of 4 KiB pages whose branches
count the samples beneath them. Cutting five million clips out of eight million touches 21 pages.

## Running it
`stet release -o out/timeline` builds it. With that on your PATH:

    $ timeline create ep
    $ timeline insert ep 0 1 0 48000       # at 0: recording 1, from its sample 0, for 48000
    samples 48000 edits 1
    $ timeline insert ep 1000 2 7000 500   # lands inside that clip, and splits it
    samples 48500 edits 2
    $ timeline cut ep 900 300              # at 900, for 300
    samples 48200 edits 3
    $ timeline at ep 900
    recording 2 sample 7200
    $ timeline list ep                     # position, recording, start, length
    0 1 0 900
    900 2 7200 300
    1200 1 1000 47000
    $ printf 'cut 0 100\ninsert 0 3 0 50\n' | timeline apply ep   # all of them or none
    samples 48150 edits 5
    $ timeline info ep
    samples 48150 edits 5
    $ timeline check ep
    ok samples 48150 clips 4 levels 1 pages 1 free 3

Positions count samples from 0, and a recording is a number that you choose. `--stats` says how many
pages an edit or a lookup touched. An edit is acknowledged by its line of output, and is durable by
then. Several commands may run at once, and take turns.

| Exit code | Meaning |
|-|-|
| 0 | Done |
| 1 | Refused: it's past the end, or the timeline would be too long. Nothing changed |
| 2 | A bad argument or input line, or the file can't be read or written. No edit was made |
| 3 | The file is damaged, or isn't a timeline. Nothing changed |
| 4 | The disk failed in the last step of an edit. As after a kill, `info` counts it if it was made |

## How it works
- **Edits** (src/tree.stet) copy the nodes on their path to unused pages. A cut opens only the nodes
  at its two ends and their neighbors, and drops the subtrees between them unread.
- **A commit** (src/store.stet) writes those pages and a spare header, syncs, writes the main header
  and syncs again. There's no log to replay.
- **Free space** (src/free_space.stet) has one entry for a dropped subtree, which is opened a page
  at a time as later edits need room.
- **Each link** (src/page.stet) has the checksum of the page that it leads to.

## What's proved, and what's only tested
Proved:
- Within one leaf, a position resolves to the right recording and sample. An insert or a cut there
  leaves every earlier sample in place, and slides every later one by the right amount.
- In a branch, the search picks the child that has the position.
- Every total that an edit works out is the sum of the entries directly beneath it, and the
  timeline's length changes by exactly what's inserted and cut.
- The rule that refuses an edit does so exactly if it reaches past the end, or makes the timeline
  too long.
- A commit writes its new main header only after it has written and synced its other pages, and an
  edit is acknowledged only after that header has been synced too.

Checked on every read of a tree's page: its checksum, its height, and that its entries add up to the
total that its parent has for it. `check` does that for the whole tree, and also checks that nodes
are at least half full and that every page is either in use or free, exactly once.

Only tested:
- That lookups and edits are right across the whole tree, and that splits and joins keep the clips
  in order. They're compared with a plain list of samples, on random edits and on every possible cut
  of a small tree.
- That an edit is wholly present or absent, and kept once acknowledged, which includes never writing
  over a page that's still needed. Tests simulate kills, power cuts, torn writes and failing disks
  at each file operation, and kill the built program at random moments.
- That the pages touched grow with the tree's height alone, and that freed space is reused. This
  runs on up to a million clips.
- The bytes of pages and headers, commands that run at once, and the command line.
