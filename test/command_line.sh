#!/bin/sh
# Tests the help of the built program, $PROGRAM, and its exit code for a wrong option.
set -e

"$PROGRAM" --help | grep -q usage
"$PROGRAM" --help | grep -q -e '--hold  *keep the valve'

code=0
"$PROGRAM" --cycles 0 2> err || code=$?
test "$code" = 2
