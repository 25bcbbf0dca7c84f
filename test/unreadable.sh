#!/bin/sh
# Checks against the real kernel that nothing is lost in a folder that can't be read.
set -eu

# Root reads everything, unless the program gives up the two capabilities that let it.
limited=
if [ "$(id -u)" = 0 ]; then
  capabilities=-dac_override,-dac_read_search
  limited="setpriv --bounding-set=$capabilities --inh-caps=$capabilities"
  $limited true || { echo "root's capabilities can't be dropped here" > "$SKIP_FILE"; exit 0; }
fi

mkdir -p desk/locked/deep
touch desk/locked/kept.png
ln -s locked/gone.png desk/a
ln -s locked/deep/gone.png desk/b
ln -s gone.png desk/c
trap 'chmod 700 desk/locked' EXIT

for mode in 000 100 400; do
  chmod $mode desk/locked
  code=0
  $limited "$PROGRAM" desk > out || code=$?
  cat out
  [ $code = 1 ]
  grep -qx '1 lost, 2 unknown.' out
  grep -qx '  locked: access is denied' out
done
