#!/bin/sh
# Tests what the built program, $PROGRAM, does with real files and locks.
set -eu
umask 022

# Runs a command, saves what it prints in the files stdout and stderr, and checks its exit code.
expect_exit() {
  expected_code=$1
  shift
  code=0
  "$@" > stdout 2> stderr || code=$?
  if [ "$code" != "$expected_code" ]; then
    echo "$*: expected exit code $expected_code, but got $code: $(cat stderr)"
    exit 1
  fi
}

expect_text() {
  grep -qF -- "$2" "$1" || { echo "expected '$2' in $1, but got: $(cat "$1")"; exit 1; }
}

beat() {
  printf '{"viewer":"ann","title":"dune","at":"2027-01-06T%sZ","position_ms":%s,"state":"playing"}\n' "$@"
}

hour=out/hours/2027-01-06T10.jsonl
mkdir in
beat 10:00:00 0 > in/1.jsonl
beat 10:00:20 20000 > in/3.jsonl

# A file that's still open for writing holds up those after it, and --until too.
exec 3> in/2.jsonl
expect_exit 3 "$PROGRAM" run in out --until 2027-01-07T00:00:00Z 3>&-
expect_text stdout '"lines":1,'
expect_text stderr 'still being written'
test ! -e $hour
beat 10:00:10 10000 >&3
exec 3>&-

expect_exit 1 flock out "$PROGRAM" run in out
expect_text stderr 'another run is using'

expect_exit 0 "$PROGRAM" run in out --until 2027-01-07T00:00:00Z
expect_text $hour '"heartbeats":3,"watched_ms":20000,'
test "$(stat -c %a $hour)" = 444

# A sender that hangs with a file open holds up --until only until that file is renamed.
mkdir hung
beat 10:00:00 0 > hung/1.jsonl
exec 3> hung/2.jsonl
expect_exit 3 "$PROGRAM" run hung hung-out --until 2027-01-07T00:00:00Z 3>&-
mv hung/2.jsonl hung/2.stuck
expect_exit 0 "$PROGRAM" run hung hung-out --until 2027-01-07T00:00:00Z 3>&-
exec 3>&-
test -e hung-$hour

# A run that can't print its counts has still saved its work.
expect_exit 101 sh -c '"$PROGRAM" run hung full-out > /dev/full'
expect_exit 0 "$PROGRAM" status full-out
expect_text stdout '"accepted":1,'

# A file that's being written holds up the run by whatever link it's reached.
mkdir -p linked/parts
exec 3> linked/parts/1
beat 10:00:00 0 >&3
ln -s 1 linked/parts/latest
for target in parts/1 parts/latest "$(pwd -P)/linked/parts/1"; do
  ln -sf "$target" linked/1.jsonl
  expect_exit 3 "$PROGRAM" run linked linked-out --until 2027-01-07T00:00:00Z 3>&-
  expect_text stdout '"lines":0,'
done
beat 10:00:10 10000 >&3
exec 3>&-
expect_exit 0 "$PROGRAM" run linked linked-out --until 2027-01-07T00:00:00Z
expect_text linked-$hour '"heartbeats":2,'

# A link to nothing, to itself or out of the inbox is refused by name.
for target in nothing 2.jsonl ../in/1.jsonl; do
  ln -sf "$target" linked/2.jsonl
  expect_exit 1 "$PROGRAM" run linked linked-out
  expect_text stderr 'linked/2.jsonl'
  rm linked/2.jsonl
done

# A named pipe is refused, and doesn't hang the run.
mkfifo in/4.jsonl
expect_exit 1 timeout 60 "$PROGRAM" run in out
expect_text stderr '4.jsonl'

# With sources, a file that's being written stops only its own.
mkdir -p many/east many/north many/west
for source in east north west; do
  beat 10:00:00 0 > many/$source/1.jsonl
  beat 10:00:20 20000 > many/$source/3.jsonl
done
exec 3> many/east/2.jsonl 4> many/west/2.jsonl 5> many/west/4.jsonl
expect_exit 3 "$PROGRAM" run many many-out --sources east,north,west --retire east \
  --until 2027-01-07T00:00:00Z 3>&- 4>&- 5>&-
expect_text stdout '"lines":4,'
for name in east/2.jsonl west/2.jsonl west/4.jsonl; do expect_text stderr $name; done
test ! -e many-$hour
beat 10:00:10 10000 >&3
exec 3>&- 4>&- 5>&-
expect_exit 0 "$PROGRAM" run many many-out --until 2027-01-07T00:00:00Z
expect_text many-$hour '"heartbeats":3,"watched_ms":20000,'

# At the top, a link that can't be followed is ignored, and one to a folder is a folder.
for target in nothing other ../in; do
  ln -sfn $target many/other
  expect_exit 0 "$PROGRAM" run many many-out
done
ln -sfn east many/other
expect_exit 1 "$PROGRAM" run many many-out
expect_text stderr 'many/other'
expect_exit 0 "$PROGRAM" run many many-out --sources other
expect_text stdout '"lines":3,'

# A link in a source has to stay in that source.
ln -s ../west/1.jsonl many/north/4.jsonl
expect_exit 1 "$PROGRAM" run many many-out
expect_text stderr 'north/4.jsonl'

# A copy that's made of hard links goes on by itself, and can't change a published hour.
mkdir first second
beat 10:00:00 0 > first/1.jsonl
beat 10:50:00 0 > second/2.jsonl
expect_exit 0 "$PROGRAM" run first original --until 2027-01-06T10:40:00Z
cp -al original snap
expect_exit 0 "$PROGRAM" run second original --until 2027-01-06T12:00:00Z
expect_exit 0 "$PROGRAM" run first snap --until 2027-01-06T12:00:00Z
wc -l original/hours/* snap/hours/* > counts
expect_text counts '2 original/hours/2027-01-06T10.jsonl'
expect_text counts '1 snap/hours/2027-01-06T10.jsonl'

expect_exit 0 "$PROGRAM" --help
expect_text stdout usage
