#!/bin/sh
# Tests the built program, $PROGRAM. It runs in an empty folder.
set -eu

test "$(echo 'KJFK  1 1/2SM BR' | "$PROGRAM")" = 'KJFK | 1 1/2SM | BR'
