#!/bin/sh
# Tries the built program, $PROGRAM, on a real disk. It runs in an empty folder.
set -eu

mkdir -p backups/jan
printf 'abc' > backups/jan/one.txt
"$PROGRAM" record backups jan
test "$(cat backups/jan.sums)" = "$(printf abc | sha256sum | cut -c1-64) 3 one.txt"
