#!/bin/sh
# Tries the built program, $PROGRAM, on real files.
set -eu

"$PROGRAM" mill init
"$PROGRAM" mill edit live 'put order[1] { fabric: "dénim \"raw\"\n", meters: -5, rush: true }'

# What `show` prints can be loaded into another store.
"$PROGRAM" mill show live > dump
"$PROGRAM" copy init
"$PROGRAM" copy edit live < dump
"$PROGRAM" copy show live | diff dump -
[ "$("$PROGRAM" copy get live 'order[1].meters')" = -5 ]

# Exit codes 1 and 2 tell a script that nothing changed, so that it's safe to repeat a command.
exits_with() {
  expected=$1
  shift
  code=0
  "$PROGRAM" "$@" 2> errors || code=$?
  [ "$code" = "$expected" ] || { echo "$* exited with $code" >&2; cat errors >&2; exit 1; }
}

"$PROGRAM" mill open rush
"$PROGRAM" mill edit rush 'delete order[1]'
exits_with 4 mill promote rush > /dev/full
[ "$("$PROGRAM" mill get live 'count(o in order)')" = 0 ]

# Descriptor 4 is a pipe whose reader has gone.
mkfifo pipe
exec 3<> pipe 4> pipe 3<&-
exits_with 0 mill open late >&4
exits_with 4 mill edit late 'assume false' >&4
exits_with 1 mill promote late >&4
exits_with 1 mill promote late > /dev/full

# A warning that can't be written changes nothing else.
"$PROGRAM" copy rule dated 'o in order: exists(o.due)' > /dev/null
for name in a b c; do "$PROGRAM" copy open "$name"; done
"$PROGRAM" copy promote a --dry-run 2>&1 | grep -q 'warning: the rule dated'
{
  "$PROGRAM" copy promote a 2>&4
  "$PROGRAM" copy promote b 2> /dev/full
  "$PROGRAM" copy promote c 2>&-
  "$PROGRAM" copy list
} > promoted
printf 'promoted %s\n' a b c | diff - promoted

exits_with 2 mill edit live < .
exits_with 3 dump/inner init

# A file, a path through one, and a backup that copied no bytes are all no store.
mkdir emptied
touch emptied/trials.0 emptied/trials.1
for store in dump dump/inner emptied; do
  exits_with 3 "$store" edit live 'put a[1] {}'
  grep -q "there's no store" errors
done
[ "$(cat emptied/* | wc -c)" -eq 0 ]
"$PROGRAM" emptied init
"$PROGRAM" emptied edit live 'put a[1] {}'
