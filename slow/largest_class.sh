#!/bin/sh
# Makes the largest class on the largest solid, which takes about a minute and saves 250 MB. Run it
# in an empty folder, with the built program's path in PROGRAM.
set -e

# The last 20 children keep a seed.
seq 20 | sed 's/.*/Marie-Thérèse Núñez-Ångströmen/' > owls.txt
seq 10 29 | sed 's/^/Marie-Thérèse Núñez-Ångströmen: seed 184467440737095515/' >> owls.txt
"$PROGRAM" box 131 131 131 --paper a0 --seed 1 --class owls.txt
for pages in sheets keys; do
  test "$(grep -c '^</svg>' "box-131-131-131-a0-seed1-owls-$pages.html")" = 40
done
