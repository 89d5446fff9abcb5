#!/bin/sh
# Runs the built program, $PROGRAM, with nowhere to put its answer. It starts in an empty folder.
set -eu

printf '%s\n' ' / \' '| . |' ' \ /' > cell
printf '%s\n' 'a x 0,0' 'b y 0,0' > units

# The caller has redirected standard output to where it's lost.
expect_complaint() {
  code=0
  "$PROGRAM" "$@" 2> error || code=$?
  test "$code" -eq 3
  grep -q '^hexsight: the output is incomplete: ' error
}

for command in 'view cell 0,0' 'list cell 0,0' 'look cell 0,0 0,0' 'contacts cell units' \
    'fog cell units x' --help 'help view'; do
  # It's only open for reading.
  expect_complaint $command 1< cell

  # The disk is full. Not every system has this device.
  if test -c /dev/full; then expect_complaint $command > /dev/full; fi
done
