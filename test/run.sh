#!/bin/sh
# Takes the built program, $PROGRAM, through a table's life. It runs in an empty folder.
set -eu

expect_route() {
  actual=$("$PROGRAM" lookup routes "$1" | cut -f 2- | tr '\t' ' ')
  [ "$actual" = "$2" ] || { echo "$1: expected '$2', but got '$actual'"; exit 1; }
}

"$PROGRAM" create routes
echo 'add 14155550100 Zed' | "$PROGRAM" apply routes
printf 'add 1 National\nadd 1415 Bay\n' | "$PROGRAM" apply routes
expect_route 14155550100 'Zed 14155550100 4'
expect_route 14155550101 'Bay 1415 4'

printf 'remove 14155550100\nremove 1415\n' | "$PROGRAM" apply routes
expect_route 14155550100 'National 1 1'
[ "$(ls -A routes)" = pages ]
