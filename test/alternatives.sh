#!/bin/sh
# Closes alternatives that each change 100,000 orders, and sees what they leave on the disk.
set -eu

trials() { "$PROGRAM" mill "$@"; }
stored() { cat mill/* | wc -c; }
load_orders() {
  seq 100000 | sed 's/.*/put order[&] { loom: & % 200, meters: 10, due: 1 }/' | trials edit live
}
put_off='update o in order { due: o.due + 1 }'

trials init
load_orders
limit=$(($(stored) * 5 / 4))

trials open week
for n in 1 2 3 4 5; do trials open "v$n" --on week; done
for n in 1 2 3 4 5; do trials edit "v$n" "$put_off"; done
cp -R mill before

# Wherever a discard is killed, it's done or it isn't, and once it's done the space comes back.
for delay in 0.1 0.2 0.25 0.3 0.35 0.4 0.5 60; do
  rm -r mill
  cp -R before mill
  timeout -s KILL "$delay" "$PROGRAM" mill discard week --recursive || true
  case $(trials list | wc -l) in
    0) ;;
    6) trials discard week --recursive ;;
    *) exit 1 ;;
  esac
  [ "$(stored)" -le "$limit" ]
  [ "$(trials get live 'sum(o in order: o.due)')" = 100000 ]
done

rm -r mill
mv before mill
trials promote v1 > /dev/null
for n in 2 3 4 5; do trials discard "v$n"; done
[ "$(stored)" -le "$limit" ]
[ "$(trials get live 'sum(o in order: o.due)')" = 200000 ]

# Those that stay open don't each save their parent's changes. The limit is 50 MB, in blocks.
rm -r mill
trials init
trials open base
for n in $(seq 200); do trials open "v$n" --on base; done
load_orders
trials refresh
trials edit base "$put_off"
(ulimit -f 100000 && trials promote v1 > /dev/null)
[ "$(trials list | grep -c 'on=live.*behind=0$')" -eq 199 ]
[ "$(trials get v200 'sum(o in order: o.due)')" = 200000 ]
[ "$(stored)" -le "$limit" ]
