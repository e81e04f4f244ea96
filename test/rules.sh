#!/bin/sh
# Takes 200 overloaded looms and 100,000 orders through each command that tests the mill rules.
set -eu

trials() { "$PROGRAM" mill "$@"; }
load='sum(o in order where o.loom == l.id: o.meters)'

trials init
seq 0 199 | sed 's/.*/put loom[&] { capacity: 4000 }/' | trials edit live
seq 100000 | sed 's/.*/put order[&] { loom: & % 200, meters: 10 }/' | trials edit live
trials open rush
trials edit rush 'update order[7] { loom: 8 }'

[ "$(trials rule capacity "l in loom: $load <= l.capacity" | wc -l)" -eq 200 ]
[ "$(trials rule short 'o in order: o.meters < 10' | wc -l)" -eq 100000 ]
[ "$(trials check rush | wc -l)" -eq 100200 ]
[ "$(trials compare 0 live rush | cut -f5 | paste -sd ' ')" = 'broken=100200 broken=100200' ]

# Of all those breaches, only the one that has grown refuses the plan.
code=0
trials promote rush > refusal 2> errors || code=$?
[ "$code" = 1 ]
printf 'rush\tcapacity\tloom[8]\tBROKEN: 5010 <= 4000 is false\n' | diff - refusal

trials edit rush 'update o in order { meters: 9 }'
[ "$(trials promote rush)" = 'promoted rush' ]
[ "$(trials check live | wc -l)" -eq 200 ]

# However many breaches have no miss, they take one line.
trials rule exact 'o in order: o.meters == 10' > /dev/null
trials open idle
[ "$(trials promote idle 2> errors)" = 'promoted idle' ]
[ "$(wc -l < errors)" -eq 1 ]
grep -q 'exact has 100000 breaches with no miss.* order\[1\]: 9 == 10 is false$' errors
