#!/bin/sh
# Several planners restack and promote at once, while their commands are killed at random. Each plan
# adds one to two records, so a lost, repeated or partial promotion shows in the totals.
set -eu

trials() { "$PROGRAM" mill "$@"; }

trials init
trials edit live 'put woven[1] { meters: 0 }' 'put shipped[1] { meters: 0 }'
trials open kept
trials edit kept 'update woven[1] { meters: it.meters - 7 }'
balanced='w in woven: w.meters == shipped[w.id].meters'
trials rule balanced "$balanced"

# The padding makes the log reach a checkpoint every few rounds.
padding=$(head -c 50000 /dev/zero | tr '\0' x)

planner() {
  for round in $(seq 25); do
    plan=plan-$1-$round
    trials open "$plan" --on kept
    trials edit "$plan" 'assume woven[1].meters == shipped[1].meters' \
      "update woven[1] { meters: it.meters + 1, note: \"$padding\" }" \
      'update shipped[1] { meters: it.meters + 1 }'
    timeout -s KILL "0.0$(printf %02d "$round")" "$PROGRAM" mill restack "$plan" live ||
      trials restack "$plan" live
    timeout -s KILL "0.0$(printf %02d "$round")" "$PROGRAM" mill promote "$plan" || true
    if trials steps "$plan"; then trials promote "$plan"; fi
    timeout -s KILL "0.0$(printf %02d "$round")" "$PROGRAM" mill rule "$plan" "$balanced" || true
    if trials rules | grep "^$plan	"; then trials unrule "$plan"; fi
  done
}

planners=
for number in 1 2 3 4; do
  planner "$number" > /dev/null 2> "errors-$number" &
  planners="$planners $!"
done
for process in $planners; do wait "$process" || { cat errors-*; exit 1; }; done

[ "$(trials get live 'woven[1].meters')" = 100 ]
[ "$(trials get live 'shipped[1].meters')" = 100 ]
[ "$(trials list | cut -f1)" = kept ]
[ "$(trials get kept 'woven[1].meters')" = -7 ]
[ "$(trials rules)" = "balanced	$balanced" ]
[ "$(trials check kept | cut -f4)" = 'BROKEN: -7 == 0 is false' ]
