#!/bin/sh
# Runs the built program, $PROGRAM, on the example diary.
set -e
here=$(dirname "$0")
"$PROGRAM" compare "$here/../examples/araras.diary" > compared
diff "$here/../examples/araras.compared" compared
