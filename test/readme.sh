#!/bin/sh
# Compiles and runs README.md's C code as it's written. It runs in the package's folder.
set -e

out=$(mktemp -d)
trap 'rm -rf "$out"' EXIT
stet build --lib c flex.stet -o "$out"

# Prints the block in language $2 that's under the heading $1.
block() {
  sed -n "/^##* $1\$/,/^##* /p" README.md | sed -n "/^\`\`\`$2\$/,/^\`\`\`\$/{/^\`\`\`/!p;}"
}

compile() {
  cc -O2 -Wall -Wextra -Werror -iquote "$out" "$1" "$out/flex_rt.c" "$out/libflex.a" -pthread \
    -o "$out/program"
}

block 'A first dialog' c > "$out/example.c"
compile "$out/example.c"
"$out/program" > "$out/example.txt"
block 'A first dialog' text | diff - "$out/example.txt"

block 'Lining up a form' c > "$out/form.inc"
block 'Hiding a box' c > "$out/hiding.inc"
compile hosts/c/readme_test.c
"$out/program"
