#!/bin/sh
# Builds the library for C, and runs the programs that call it. It starts in the package's folder.
set -eu

stet build --lib c plasma.stet -o dist/c
cc="cc -O2 -Wall -Wextra -Werror -iquote dist/c"
$cc -c dist/c/plasma_rt.c -o dist/plasma_rt.o
compile() {
  $cc "$1" dist/plasma_rt.o dist/c/libplasma.a -pthread -lm -o "dist/$2"
}

compile hosts/c/demo.c demo
dist/demo > dist/demo.txt
diff hosts/c/demo.txt dist/demo.txt
dist/demo --csv > dist/demo.csv
test "$(wc -l < dist/demo.csv)" -eq 2002

for subject in hosts/c/tests/*.c; do
  echo "$subject"
  compile "$subject" tests
  dist/tests
done

# The README's example, as it's written.
sed -n '/^```c$/,/^```$/p' README.md | sed '1d;$d' > dist/level.c
compile dist/level.c level
test "$(dist/level)" = "Held at 0.2 s"
