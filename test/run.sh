#!/bin/sh
# Tests the output and exit codes of the built program, $PROGRAM. It runs in an empty folder.
set -eu

# Runs a command, saves what it prints in the files out and err, and checks its exit code.
expect_exit() {
  expected_code=$1
  shift
  code=0
  "$@" > out 2> err || code=$?
  if [ "$code" != "$expected_code" ]; then
    echo "$*: expected exit code $expected_code, but got $code: $(cat err)"
    exit 1
  fi
}

expect_text() {
  grep -qF -- "$2" "$1" || { echo "expected '$2' in $1, but got: $(cat "$1")"; exit 1; }
}

mkdir desk
ln -s maps/north.png desk/cover
mkfifo desk/pipe.svg
expect_exit 0 "$PROGRAM" desk
expect_text out 'north.png  [lost, 1 trace]'

# The drive may be named through a link.
ln -s desk shortcut
expect_exit 0 "$PROGRAM" shortcut
expect_text out 'north.png  [lost, 1 trace]'

expect_exit 2 "$PROGRAM" missing
expect_text err 'no such file or folder'

expect_exit 0 "$PROGRAM" --help
expect_text out usage

# A small desk, from which one project's pictures are deleted and another's are moved.
mkdir -p desk/vote/art desk/flood/maps desk/archive desk/locked
for n in 1 2 3 4 5; do echo "frame $n" > desk/vote/frame_0$n.png; done
echo seats > desk/vote/art/seats.ai
echo metadata > desk/vote/art/._seats.ai
echo '<svg><image href="art/seats.ai"/><image href="../locked/embargo.png"/></svg>' > desk/vote/page.svg
cp desk/vote/page.svg 'desk/vote/page copy.svg'
echo river > desk/flood/maps/river.tif
(cd desk/flood && sha256sum maps/river.tif > SHA256SUMS)
ln -s "$(printf 'caf\351.png')" desk/latin1
rm desk/cover desk/vote/art/seats.ai desk/vote/frame_03.png
mv desk/flood/maps desk/archive/

cat > expected <<EOF
$(pwd -P)/desk
├── caf�.png  [lost, 1 trace]
│     · dangling link latin1: points to caf�.png
├── flood/
│   └── maps/  [missing folder, named by the traces below]
│       └── river.tif  [moved, 1 trace]
│             → moved to archive/maps/river.tif: the same SHA-256
│             · checksum list flood/SHA256SUMS: refers to maps/river.tif
├── locked/
│   └── embargo.png  [lost, 1 trace]
│         · project vote/page copy.svg: refers to ../locked/embargo.png (counted once with vote/page.svg)
└── vote/
    ├── art/
    │   └── seats.ai  [lost, 2 traces]
    │         · project vote/page copy.svg: refers to art/seats.ai (counted once with vote/page.svg)
    │         · companion vote/art/._seats.ai: Mac metadata for seats.ai
    └── frame_03.png  [guess, 1 trace]
          · numbering gap vote/frame_02.png: its series jumps to frame_04.png

3 lost, 1 moved, 1 guess.
EOF
ls -lR --full-time desk > before
expect_exit 0 "$PROGRAM" desk --html page.html
diff expected out
expect_text page.html seats.ai

ln -s desk/page.html trap.html
for page in desk/page.html shortcut/page.html trap.html; do
  expect_exit 2 "$PROGRAM" desk --html "$page"
  expect_text err 'off the drive'
done
ls -lR --full-time desk | diff before -
