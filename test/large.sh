#!/bin/sh
# Takes 100,000 orders, a scenario of 20,000 steps and a stack of 200 through each command.
set -eu

trials() { "$PROGRAM" mill "$@"; }
total='sum(o in order: o.meters)'

trials init
trials open level0
for level in $(seq 200); do
  trials open "level$level" --on "level$((level - 1))"
  trials edit "level$level" "put shift[$level] { earlier: count(s in shift) }"
done

seq 100000 | sed 's/.*/put order[&] { loom: & % 50, meters: 10 }/' | trials edit live
trials refresh
seq 20000 | sed 's/.*/update order[&] { meters: it.meters * 2 }/' | trials edit level200
trials edit level200 --before 1 "assume $total <= 1100000"
trials drop level200 2
trials edit live 'update o in order { meters: o.meters + 1 }'

[ "$(trials get level200 "$total")" = 1200000 ]
[ "$(trials get level200 'shift[199].earlier')" = 198 ]
[ "$(trials steps level200 | wc -l)" -eq 20001 ]
[ "$(trials diff level200 | wc -l)" -eq 40000 ]
[ "$(trials list | grep -c 'behind=100000$')" -eq 201 ]
[ "$(trials compare 'order[1].meters' | cut -f2 | sort -u | paste -sd ' ')" = '10 20' ]

# The upper half of the stack moves to the current records, and back to the old ones.
trials restack level101 live
[ "$(trials get level200 "$total")" = 1320000 ]
[ "$(trials get level200 'shift[199].earlier')" = 98 ]
[ "$(trials list | grep -c 'behind=0$')" -eq 100 ]
trials restack level101 level100
[ "$(trials get level200 "$total")" = 1200000 ]

trials open side --on level100
[ "$(trials promote level200 | wc -l)" -eq 201 ]
[ "$(trials get live "$total")" = 1320000 ]
[ "$(trials get side "$total")" = 1000000 ]
trials discard side
[ "$(trials show live | wc -l)" -eq 100199 ]

# A query whose reader has stalled doesn't hold the store.
trials show live | { read -r _; timeout 60 "$PROGRAM" mill open meanwhile; cat > /dev/null; }
[ "$(trials list | cut -f1)" = meanwhile ]
