#!/bin/sh
# Runs README.md's example as it's written, and compares what it prints.
set -eu

readme=$(dirname "$0")/../README.md
block() { sed -n "/^\`\`\`$1\$/,/^\`\`\`\$/p" "$readme" | sed '1d;$d'; }
trials() { "$PROGRAM" "$@"; }

block sh > example
. ./example > printed
block text | diff - printed
