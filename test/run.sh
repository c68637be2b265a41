#!/bin/sh
# Tests the output and exit codes of the built program, $PROGRAM. It runs in an empty folder.
set -eu

# Runs a command, saves what it prints in the files out and err, and checks its exit code.
expect_exit() {
  expected_code=$1
  shift
  code=0
  "$@" > out 2> err || code=$?
  if [ "$code" != "$expected_code" ]; then
    echo "$*: expected exit code $expected_code, but got $code: $(cat err)"
    exit 1
  fi
}

expect_text() {
  grep -qF -- "$2" "$1" || { echo "expected '$2' in $1, but got: $(cat "$1")"; exit 1; }
}

printf '0110\n' > in
expect_exit 1 "$PROGRAM" in
expect_text out 'No code found'

expect_exit 2 "$PROGRAM" missing
expect_text err 'no such file or folder'

expect_exit 0 "$PROGRAM" --help
expect_text out usage

# The examples in README.md print what they're shown to.
project=$(dirname "$0")/..
expect_exit 0 "$PROGRAM" "$project/demo/pass.bits" --format packed --mended mended
mv out shown
expect_exit 0 "$PROGRAM" "$project/demo/whole-pass.bits" --format packed --follow
cat out >> shown
awk '/^```/ { inside = !inside; next } inside' "$project/README.md" | diff - shown

# A recording that arrives on standard input isn't overwritten either.
cp "$project/demo/pass.bits" recording
expect_exit 3 "$PROGRAM" - --format packed --mended recording < recording
cmp recording "$project/demo/pass.bits"

# Nor does --replace overwrite it, by any of its names.
ln -s recording soft
ln recording hard
for name in recording "$PWD/recording" soft hard; do
  for file in recording soft - /dev/stdin; do
    expect_exit 3 "$PROGRAM" "$file" -f packed -o "$name" --replace < recording
    expect_text err 'nothing was saved: --mended names the recording itself'
    cmp "$name" "$project/demo/pass.bits"
  done
done

# Nor if a header is skipped first.
{ head -c 100 > /dev/null; expect_exit 3 "$PROGRAM" - -f packed -o recording --replace; } < recording
cmp recording "$project/demo/pass.bits"

# Through a pipe it's known by its bytes, and any other file is replaced.
for file in - /dev/stdin; do
  cat recording | expect_exit 3 "$PROGRAM" "$file" -f packed -o recording --replace
  expect_text err 'may be the recording'
  cmp recording "$project/demo/pass.bits"
  echo old > other
  cat recording | expect_exit 0 "$PROGRAM" "$file" -f packed -o other --replace
  cmp other mended
done

# A copy of the recording is another file, so it's replaced.
for file in recording -; do
  cp recording copy
  expect_exit 0 "$PROGRAM" "$file" -f packed -o copy --replace < recording
  cmp copy mended
done

# A link stays a link, and the file that it leads to is made or replaced.
ln -s target link
for _ in made replaced; do
  expect_exit 0 "$PROGRAM" recording -f packed -o link --replace
  test -L link
  cmp target mended
  echo old > target
done

# What could only be written in place is refused.
mkfifo fifo
for name in fifo /dev/null /dev/stdout /dev/fd/3; do
  expect_exit 3 "$PROGRAM" recording -f packed -o "$name" --replace 3<> target
  expect_text err 'nothing was saved'
  test ! -s out
  echo old | cmp - target
done
