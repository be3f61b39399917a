#!/bin/sh
# Runs each command of the built program, $PROGRAM, on a real file. It starts in an empty folder.
set -eu

page_size=4096

# Runs the program with the remaining arguments, and checks its exit code and its output.
expect() {
  expected="$1 $2"
  shift 2
  code=0
  printed=$("$PROGRAM" "$@" 2> err) || code=$?
  if [ "$code $printed" != "$expected" ]; then
    echo "$*: expected '$expected', but got '$code $printed' $(cat err)"
    exit 1
  fi
}

expect 0 '' create ep
expect 2 '' create ep
expect 0 'samples 48000 edits 1' insert ep 0 1 0 48000
expect 0 'samples 48500 edits 2' insert ep 1000 2 7000 500
expect 0 'recording 2 sample 7499' at ep 1499
expect 0 'recording 1 sample 1000' at ep 1500
expect 1 '' at ep 48500
expect 0 'samples 47700 edits 3' cut ep 900 800
expect 0 'recording 1 sample 1200' at ep 900
expect 0 'ok samples 47700 clips 2 levels 1 pages 1 free 3 history 9' check ep

printf 'cut 0 48' | expect 2 '' apply ep
printf 'begin\ncut 0 48\n' | expect 2 '' apply ep
printf 'begin\nend' | expect 0 'samples 47700 edits 3' apply ep

# Runs README.md's commands, which copy the clips of `ep` into a new file, and checks the last.
expect_copy() {
  rm -f new
  "$PROGRAM" create new
  { echo begin; "$PROGRAM" list ep && echo end; } | sed '/^[0-9]/s/^/insert /' | expect "$@" apply new
}

# Spoils the page whose number is in this word of the header.
damage() {
  page=$(od -An -tu8 -j $(($1 * 8)) -N 8 ep)
  printf x | dd of=ep bs=1 seek=$((page * page_size + 100)) conv=notrunc 2> err
}

damage 9  # the free list
expect 3 '' cut ep 0 1
expect_copy 0 'samples 47700 edits 2'
expect 0 "$("$PROGRAM" list ep)" list new
expect 0 'samples 47699 edits 3' cut new 0 1

damage 5  # the tree
expect_copy 2 ''
expect 0 'samples 0 edits 0' info new
