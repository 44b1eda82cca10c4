#!/bin/sh
# Restores a name of a file that had as many hard links as the disk allows, which is 65,000 on ext4.
set -eu
. "$(dirname "$0")/helpers.sh"

mkdir -p novel backups/d1 elsewhere/1
echo 'It was a dark night.' > backups/d1/one.txt
cp -al backups/d1 backups/d2
for date in d1 d2; do expect_exit 0 record backups "$date"; done

# This tries for 65,536 more links, and takes as many as the disk gives.
for number in $(seq 1 256); do ln backups/d1/one.txt "elsewhere/1/$number" || break; done
for number in $(seq 2 256); do cp -al elsewhere/1 "elsewhere/$number" 2> /dev/null || break; done

rm backups/d2/one.txt
expect_exit 0 repair backups --work novel
cmp backups/d1/one.txt backups/d2/one.txt
