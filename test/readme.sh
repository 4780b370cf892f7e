#!/bin/sh
# Runs the commands in README.md and sessions.txt with the built program, $PROGRAM. Each has to
# print what's shown.
set -eu

project=$(dirname "$0")/..
cp -R "$project/examples" .
mkdir tmp
ln -s "$PROGRAM" tmp/main

# A session runs from an indented command to the next prose. Prompts and blank lines are left out.
awk '/^    (\$ )?tmp\/main /{ on = 1 } /^[^ ]/{ on = 0 } on && sub(/^    (\$ )?/, "")' \
  "$project/README.md" "$project/test/sessions.txt" > shown
grep '^tmp/main ' shown > commands
sh -ev commands > printed 2>&1 || { cat printed; exit 1; }
grep . printed | diff shown -
