#!/bin/sh
set -e
# Builds the library for C, and runs the callers in hosts/c. It runs in the package's folder.

# This is README.md's command, less the tests. Only a release proves the claims, and so only its
# header calls them proved.
stet release --no-tests --lib c resurfacing.stet -o dist/c
grep -q 'Claims proved about the Stet source' dist/c/resurfacing.h
if grep 'not proved' dist/c/resurfacing.h; then exit 1; fi

compile() {
  cc -O2 -Wall -Wextra -Werror -iquote dist/c "$1" dist/c/libresurfacing.a -pthread -lm \
    -o "dist/$(basename "$1" .c)"
}

compile hosts/c/estimator.c
dist/estimator > dist/estimator.txt
diff -u hosts/c/estimator.txt dist/estimator.txt

# Without the bridge that's in conflict, the bill ends with its total.
sed '/too flat to drain/d' hosts/c/estimator.c > dist/resolved.c
compile dist/resolved.c
dist/resolved | tail -n 1 | grep -q 'for 3 of 3 stretches$'

compile hosts/c/tests.c
dist/tests
