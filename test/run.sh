#!/bin/sh
# Tests the built program, $PROGRAM. It runs in an empty folder.
set -eu

echo 'KJFK  1 1/2SM BR' | "$PROGRAM" | grep -qF '1 1/2 statute miles'
