#!/bin/sh
# Runs each command of the built program, $PROGRAM, on a real file. It starts in an empty folder.
set -eu

# Runs the program with the remaining arguments, and checks its exit code and its output.
expect() {
  expected="$1 $2"
  shift 2
  code=0
  printed=$("$PROGRAM" "$@" 2> err) || code=$?
  if [ "$code $printed" != "$expected" ]; then
    echo "$*: expected '$expected', but got '$code $printed' $(cat err)"
    exit 1
  fi
}

expect 0 '' create ep
expect 2 '' create ep
expect 0 'samples 48000 edits 1' insert ep 0 1 0 48000
expect 0 'samples 48500 edits 2' insert ep 1000 2 7000 500
expect 0 'recording 2 sample 7499' at ep 1499
expect 0 'recording 1 sample 1000' at ep 1500
expect 1 '' at ep 48500
expect 0 'samples 47700 edits 3' cut ep 900 800
expect 0 'recording 1 sample 1200' at ep 900
expect 0 'ok samples 47700 clips 2 levels 1 pages 1 free 3' check ep
