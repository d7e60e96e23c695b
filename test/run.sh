#!/bin/sh
# Tests the output and exit codes of the built program, $PROGRAM. It runs in an empty folder.
set -eu

# Runs a command, saves what it prints in the files out and err, and checks its exit code.
expect_exit() {
  expected_code=$1
  shift
  code=0
  "$@" > out 2> err || code=$?
  if [ "$code" != "$expected_code" ]; then
    echo "$*: expected exit code $expected_code, but got $code: $(cat err)"
    exit 1
  fi
}

expect_text() {
  grep -qF -- "$2" "$1" || { echo "expected '$2' in $1, but got: $(cat "$1")"; exit 1; }
}

printf 'v 0.0 0 0\nv 1.0 0 0\nv 0 1.0 0\nf -3 -2 -1\n' > in
printf 'v 0 0 0\nv 1 0 0\nv 0 1 0\nf 1 2 3\n' > expected
expect_exit 0 "$PROGRAM" in
diff expected out

expect_exit 0 "$PROGRAM" --out saved < in
diff expected saved

# However the input is given and the output is named, the input stays, and a copy can be replaced.
cp in original
ln -s in link
ln in hard_link
for source in in link hard_link /dev/stdin - ''; do
  for target in in ./in "$PWD/in" link hard_link; do
    expect_exit 2 "$PROGRAM" $source --out "$target" < in
    expect_text err 'is the input file'
    cmp original in
  done

  cp in copy
  expect_exit 0 "$PROGRAM" $source --out copy < in
  diff expected copy
done

# Standard input isn't the input if a file is named.
expect_exit 0 "$PROGRAM" in --out copy < copy

expect_exit 2 "$PROGRAM" missing
expect_text err 'no such file or folder'

# A lost report is a failure, though the model has been written.
expect_exit 3 sh -c '"$PROGRAM" in 2> /dev/full'
diff expected out

expect_exit 0 "$PROGRAM" --help
expect_text out usage

# An output in --out-dir may not be any frame's input, even through a link.
mkdir frames
cp original frames/a
cp original frames/b
for link in 'ln frames/a' 'ln -s ../frames/a' 'ln -s ../frames/b'; do
  rm -rf small
  mkdir small
  $link small/b
  expect_exit 2 "$PROGRAM" frames/a frames/b --out-dir small
  test "$(ls -A small)" = b
done

ln -s frames linked_frames
for folder in frames frames/. "$PWD/frames/" linked_frames small/../frames; do
  expect_exit 2 "$PROGRAM" frames/a frames/b --out-dir "$folder"
  expect_text err 'is an input file'
done

# Nor can a folder that doesn't exist yet lead back to the inputs.
expect_exit 3 "$PROGRAM" frames/a frames/b --out-dir frames/new/..
cmp original frames/a
cmp original frames/b

# A run that's refused doesn't make the folder.
echo 'p 1' > bad
expect_exit 1 "$PROGRAM" frames/a bad --out-dir unmade
expect_exit 2 "$PROGRAM" frames/a missing --out-dir unmade
expect_exit 2 "$PROGRAM" frames/a frames/b --no-uv unknown --out-dir unmade
test ! -e unmade

# A failed write names its file. The frames before it are written, and those after it aren't.
rm -rf small
mkdir -p small/b
expect_exit 3 "$PROGRAM" frames/a frames/b in --out-dir small
expect_text err small/b
diff expected small/a
test ! -e small/in

# A file keeps its name, whatever bytes are in that.
odd_name=$(printf 'gr\374n 1.obj')
cp original "$odd_name"
expect_exit 0 "$PROGRAM" in "$odd_name" --out-dir small
diff expected "small/$odd_name"

# A material can be named, whatever bytes are in its name, and even if there are none.
for name in "$(printf 'Gr\374n #25')" 'Grün' ''; do
  printf 'v 0 0 0\nvt 0 0\nusemtl %s\np 1/1\nusemtl Gr\366n #25\np 1/1\n' "$name" > painted
  expect_exit 0 "$PROGRAM" painted --no-uv "$name"
  test "$(grep -a '^p' out)" = "$(printf 'p 1\np 1/1')"
done
