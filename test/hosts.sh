#!/bin/sh
# Builds the library for C, and runs the C programs. It runs in the project's folder.
set -eu

stet build --lib c bucking.stet -o dist/c

compile() {
  cc -O2 -Wall -Wextra -Werror -iquote dist/c "$1" dist/c/libbucking.a -pthread -o "$2"
}

compile demo/planner.c dist/planner
dist/planner > dist/planner.txt
diff test/c/planner.txt dist/planner.txt
