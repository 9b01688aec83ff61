#!/bin/sh
# Runs README.md's build commands as they're written, which build and run the demo and its example.
# Only `stet release` proves the code for a C caller's callbacks, so only this catches a written
# invariant that calls one. It works on a copy, so it leaves out/ alone.
set -e
cd "$(dirname "$0")/.."

work=$(mktemp -d)
trap 'rm -rf "$work"' EXIT
cp -R README.md *.stet *.tests src tests proofs hosts "$work"
cd "$work"

# Prints the block in language $2 that's under the heading $1.
block() {
  sed -n "/^##* $1\$/,/^##* /p" README.md | sed -n "/^\`\`\`$2\$/,/^\`\`\`\$/{/^\`\`\`/!p;}"
}

block 'Building it' sh > build.sh
sh -ex build.sh
out/demo 60 20 36 | diff hosts/c/demo.expected -

block 'A first dialog' c > example.c
block 'A first dialog' sh > example.sh
sh -ex example.sh > example.txt
block 'A first dialog' text | diff - example.txt
echo "readme.sh passed"
