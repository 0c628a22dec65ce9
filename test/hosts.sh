#!/bin/sh
# Builds the library for C, and runs the programs that call it. It starts in the package's folder.
set -eu

stet build --lib c plasma.stet -o dist/c
compile() {
  cc -O2 -Wall -Wextra -Werror -iquote dist/c "$1" dist/c/plasma_rt.c dist/c/libplasma.a \
    -pthread -lm -o "dist/$2"
}

compile hosts/c/demo.c demo
dist/demo > dist/demo.txt
diff hosts/c/demo.txt dist/demo.txt
dist/demo --csv > dist/demo.csv
test "$(wc -l < dist/demo.csv)" -eq 2002

compile hosts/c/tests.c tests
dist/tests

# The README's example, as it's written.
sed -n '/^```c$/,/^```$/p' README.md | sed '1d;$d' > dist/level.c
compile dist/level.c level
test "$(dist/level)" = "Held at 0.2 s"
