#!/bin/sh
# Has the system fail one of the built program's reads, as it does on a bad sector.
set -eu

if ! strace -o trace true 2> err; then
  echo "strace can't be run" > "$SKIP_FILE"
  exit 0
fi

# Runs the program on a new `ep`, failing the reads of it that $1 numbers. Checks its exit code and
# its output, which are $2 and $3.
expect() {
  reads=$1
  expected="$2 $3"
  shift 3
  cp original ep
  code=0
  fault="pread64,preadv2:error=EIO:when=$reads"  # Which call it uses depends on how it was built.
  printed=$(strace -f -o trace -P "$PWD/ep" -e inject="$fault" "$PROGRAM" "$@" 2>&1) || code=$?
  grep -q INJECTED trace || printed="no read failed"
  if [ "$code $printed" != "$expected" ]; then
    echo "$*, with read $reads failing: expected '$expected', but got '$code $printed'"
    exit 1
  fi
}

"$PROGRAM" create original
"$PROGRAM" insert original 0 1 0 1000 > out

for copy in 1 2; do
  expect $copy 0 "timeline: one copy of the header can't be read; the next edit rewrites it
ok samples 1000 clips 1 levels 1 pages 1 free 0 history 3" check ep
  expect $copy 0 'samples 1000 edits 1' info ep
  expect $copy 0 'undo 1 redo 0 keep 100' history ep
  expect $copy 0 'recording 1 sample 5' at ep 5
  expect $copy 0 '0 1 0 1000' list ep
  expect $copy 0 'samples 990 edits 2' cut ep 0 10
done

# Both copies, and then the leaf.
for reads in 1..2 3; do
  expect $reads 2 'timeline: "ep": the system reported an error' list ep
  expect $reads 2 'timeline: "ep": the system reported an error' cut ep 0 10
  cmp original ep
done
