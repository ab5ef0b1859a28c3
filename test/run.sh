#!/bin/sh
# Runs the built program, $PROGRAM.
set -eu

"$PROGRAM" < /dev/null | grep -q sagebrush
