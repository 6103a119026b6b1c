#!/bin/sh
# Builds the library for C, and runs the C programs. It runs in the project's folder.
set -eu

stet build --lib c bucking.stet -o dist/c

# The sanitizer reports a result that leaks or is freed twice.
compile() {
  cc -O2 -Wall -Wextra -Werror -fsanitize=address -iquote dist/c \
    "$1" dist/c/bucking_rt.c dist/c/libbucking.a -pthread -o "$2"
}

compile demo/planner.c dist/planner
dist/planner > dist/planner.txt
diff test/c/planner.txt dist/planner.txt
. test/c/demo.sh

compile test/c/api_test.c dist/api_test
dist/api_test

. test/c/readme.sh

# This one is timed, so it has no sanitizer.
cc -O2 -Wall -Wextra -Werror -iquote dist/c test/c/quota_speed.c dist/c/libbucking.a -pthread \
  -o dist/quota_speed
dist/quota_speed
