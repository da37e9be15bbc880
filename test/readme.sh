#!/bin/sh
# Runs the example in README.md, and compares what it prints with what's shown there.
set -eu

# block LANGUAGE: prints the lines of README.md's code block in that language.
block() { sed -n "/^\`\`\`$1\$/,/^\`\`\`\$/p" "$(dirname "$0")/../README.md" | grep -v '^```'; }

block sh > example.sh
block text > shown
mkdir bin
ln -s "$PROGRAM" bin/marathon
PATH="$PWD/bin:$PATH" timeout 60 sh -e example.sh > printed
diff shown printed
