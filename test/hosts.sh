#!/bin/sh
set -e
# Builds the library for C, and runs the callers in hosts/c. It runs in the package's folder.

# This is README.md's command, less the tests. Only a release proves the claims, and so only its
# header calls them proved.
stet release --no-tests --lib c resurfacing.stet -o dist/c
grep -q 'Claims proved about the Stet source' dist/c/resurfacing.h
if grep 'not proved' dist/c/resurfacing.h; then exit 1; fi

# README.md's first program runs as it's shown there, with the release that was just built.
first_block() { sed -n "/^\`\`\`$1\$/,\$p" README.md | sed '1d; /^```$/,$d'; }
first_block c | diff -u hosts/c/example.c -
first_block sh | grep -v '^stet release' | sh -e > dist/example.txt
first_block text | diff -u - dist/example.txt
test -s dist/example.txt

compile() {
  cc -O2 -Wall -Wextra -Werror -iquote dist/c "$1" dist/c/libresurfacing.a -pthread -lm \
    -o "dist/$(basename "$1" .c)"
}

compile hosts/c/estimator.c
dist/estimator > dist/estimator.txt
diff -u hosts/c/estimator.txt dist/estimator.txt

# Without the bridge that's in conflict, the bill ends with its total.
sed '/too flat to drain/d' hosts/c/estimator.c > dist/resolved.c
compile dist/resolved.c
dist/resolved | tail -n 1 | grep -q 'for 3 of 3 stretches$'

# A caller who doesn't mention ties gets none.
sed '/is_start_tied/d' hosts/c/estimator.c > dist/untied.c
compile dist/untied.c
dist/untied | grep -Fqx '$16817.35 for 2 of 3 stretches'

# With shallower grinding and no leveling, it has words for the other kinds of remedy.
sed 's/max_leveling_layers = 3/max_leveling_layers = 0/; s/\.most = 50}/.most = 38}/' \
  hosts/c/estimator.c > dist/tighter.c
compile dist/tighter.c
dist/tighter | sed -n '/^Trouble/,$p' > dist/tighter.txt
diff -u - dist/tighter.txt <<'END'
Trouble spot from 0 to 0 m, with this remedy:
  grind up to 2 mm deeper from 0 to 0 m
Trouble spot from 40 to 80 m, with a choice of remedies:
  grind up to 59 mm deeper from 20 to 140 m
  allow 1 more leveling layer on the whole road
  raise the grade tolerance by 0.30% on the whole road
Trouble spot from 160 to 180 m, with this remedy:
  grind up to 2 mm deeper from 160 to 180 m
Trouble spot from 240 to 240 m, with this remedy:
  grind up to 2 mm deeper and widen the slope limits by 0.99% each way from 240 to 240 m
$0.00 for 0 of 3 stretches
Resolve the conflicts and estimate again: the other quantities may change.
END

compile hosts/c/tests.c
dist/tests
