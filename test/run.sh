#!/bin/sh
# Tries the built program, $PROGRAM, on real files.
set -eu

"$PROGRAM" mill init
"$PROGRAM" mill edit 'put order[1] { fabric: "dénim \"raw\"\n", meters: -5, rush: true }'

# What `show` prints can be loaded into another store.
"$PROGRAM" mill show > dump
"$PROGRAM" copy init
"$PROGRAM" copy edit < dump
"$PROGRAM" copy show | diff dump -
[ "$("$PROGRAM" copy get 'order[1].meters')" = -5 ]
