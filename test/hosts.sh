#!/bin/sh
# Builds the library for C, and runs its callers. It runs in the package's folder.
set -eu

stet build --lib c halftoner.stet -o dist/c
for name in banner demo tests timing; do
  cc -O2 -Wall -Wextra -Werror -iquote dist/c "hosts/c/$name.c" dist/c/halftoner_rt.c \
    dist/c/libhalftoner.a -pthread -lm -o "dist/$name"
done

dist/tests

# README.md shows the whole of banner.c, and what it prints.
first_block() { awk -v fence="\`\`\`$1" '$0 == fence { on = 1; next } on && /^```/ { exit } on' README.md; }
first_block c | cmp - hosts/c/banner.c
dist/banner > dist/banner.log
first_block text | cmp - dist/banner.log

# Any overlap gets around the demo's blocked nozzles, so the paper comes out the same.
dist/demo 2 > dist/two.ppm 2> dist/two.log
dist/demo 4 > dist/four.ppm 2> dist/four.log
cmp dist/two.ppm dist/four.ppm
grep -qx '66 passes, 915451 drops printed, 0 unprintable' dist/four.log

# With no overlap, what's missing from the paper is reported.
dist/demo 1 > dist/one.ppm 2> dist/one.log
grep -q 'some rows have no working nozzle' dist/one.log
grep -qx '17 passes, 901374 drops printed, 14077 unprintable' dist/one.log
planned=$(awk '{ print $3 }' dist/four.log)
awk -v planned="$planned" 'END { exit !($6 > 0 && $3 + $6 == planned) }' dist/one.log
