#!/bin/sh
# Builds the library for C, and runs the programs that call it. It starts in the package's folder.
set -eu

stet build --lib c plasma.stet -o dist/c
compile() {
  cc -O2 -Wall -Wextra -Werror -iquote dist/c "hosts/c/$1.c" dist/c/plasma_rt.c dist/c/libplasma.a \
    -pthread -lm -o "dist/$1"
}

compile demo
dist/demo > dist/demo.txt
diff hosts/c/demo.txt dist/demo.txt
dist/demo --csv > dist/demo.csv
test "$(wc -l < dist/demo.csv)" -eq 2002

compile tests
dist/tests
