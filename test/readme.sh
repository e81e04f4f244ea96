#!/bin/sh
# Runs README.md's examples in order, as they're written, and compares what each command prints.
set -eu

readme=$(dirname "$0")/../README.md
trials() { "$PROGRAM" "$@"; }

sed -n '/^```console$/,/^```$/p' "$readme" | grep -v '^```' > shown
sed -n 's/^\$ //p' shown > commands
[ -s commands ]

while IFS= read -r command; do
  printf '$ %s\n' "$command"
  eval "$command" < /dev/null 2>&1
done < commands > printed
diff shown printed

# Each step in the table of steps runs too.
sed -n '/^| Step |/,/^$/s/^| `\([^`]*\)`.*/\1/p' "$readme" > steps
[ -s steps ]
trials table init
while IFS= read -r step; do
  trials table edit live "$step" 2> /dev/null
  trials table edit live 'put order[7] { loom: "A", meters: 500 }'
done < steps
