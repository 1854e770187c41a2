#!/bin/sh
# Runs the built program, $PROGRAM, on the example diary.
set -e
here=$(dirname "$0")
"$PROGRAM" compare "$here/../examples/araras.diary" > compared
diff "$here/../examples/araras.compared" compared

# The fitting in README.md.
"$PROGRAM" rework "$here/../examples/araras.diary" --if-approved prova --for G > fitting
grep -qxF "Started pieces: 820 to continue, 0 to rework, 80 to give up." fitting
