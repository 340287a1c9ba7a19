#!/bin/sh
# Runs the example in README.md as it's shown, with the built program in place of its release.
set -eu
. "$(dirname "$0")/common.sh"

sed -n '/^## Try it/,/^## Options/s/^    //p' "$(dirname "$0")/../README.md" > example
sed '/^stet release -o out\/earshot$/d; /^out\/earshot follow/q' example > commands
sed '1,/^out\/earshot follow/d' example > expected
test -s expected

mkdir out
ln -s "$PROGRAM" out/earshot
{ hear "$(tail -n 1 expected)" >&2; echo quit; } | sh -e commands > spoken
expect_equal "$(cat spoken)" "$(cat expected)"
