#!/bin/sh
# Tries the built program, $PROGRAM, on real files.
set -eu

"$PROGRAM" mill init
"$PROGRAM" mill edit live 'put order[1] { fabric: "dénim \"raw\"\n", meters: -5, rush: true }'

# What `show` prints can be loaded into another store.
"$PROGRAM" mill show live > dump
"$PROGRAM" copy init
"$PROGRAM" copy edit live < dump
"$PROGRAM" copy show live | diff dump -
[ "$("$PROGRAM" copy get live 'order[1].meters')" = -5 ]
