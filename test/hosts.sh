#!/bin/sh
# Builds the library for C, and runs its C callers. It runs in the package's folder.
set -e

out=$(mktemp -d)
trap 'rm -rf "$out"' EXIT
stet build --lib c flex.stet -o "$out"

compile() {
  cc -O2 -Wall -Wextra -Werror -iquote "$out" "hosts/c/$1.c" "$out/flex_rt.c" "$out/libflex.a" \
    -pthread -o "$out/$1"
}

compile api_test
"$out/api_test"

compile large_test
"$out/large_test"

compile demo
"$out/demo" 60 20 36 > "$out/demo.txt"
diff hosts/c/demo.expected "$out/demo.txt"
