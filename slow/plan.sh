#!/bin/sh
# Runs test/plan.sh at the large sizes, which takes many minutes in a development build. Give
# $PROGRAM the full path of what `stet build` made, and start in an empty folder.
set -eu

plan="$(dirname "$0")/../test/plan.sh"
sh "$plan" "5 6 7 8 9" "easy medium hard expert"
sh "$plan" 9 expert
