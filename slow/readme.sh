#!/bin/sh
# Runs README.md's build commands as they're written, and then builds and runs its example.
# Only `stet release` proves the code for a C caller's callbacks, so only this catches a written
# invariant that calls one. It works on a copy, so it leaves out/ alone.
set -e
cd "$(dirname "$0")/.."

work=$(mktemp -d)
trap 'rm -rf "$work"' EXIT
cp -R README.md *.stet *.tests src tests proofs hosts "$work"
cd "$work"

# Prints README.md's code in one language.
code() { sed -n "/^\`\`\`$1\$/,/^\`\`\`\$/{/^\`\`\`/!p;}" README.md; }

code sh > build.sh
sh -ex build.sh
out/demo 60 20 36 | diff hosts/c/demo.expected -

code c > example.c
cc -O2 -iquote out example.c out/flex_rt.c out/libflex.a -pthread -o example
./example > example.txt
printf '0,0 200x48\n0,0 40x16\n48,0 152x48\n' | diff - example.txt
echo "readme.sh passed"
