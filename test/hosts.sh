#!/bin/sh
set -e
# Builds the library for C, and runs the callers in hosts/c. It runs in the package's folder.

stet build --lib c resurfacing.stet -o dist/c

compile() {
  cc -O2 -Wall -Wextra -Werror -iquote dist/c "hosts/c/$1.c" dist/c/libresurfacing.a -pthread -lm \
    -o "dist/$1"
}

compile estimator
dist/estimator > dist/estimator.txt
diff -u hosts/c/estimator.txt dist/estimator.txt

compile tests
dist/tests
