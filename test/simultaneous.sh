#!/bin/sh
# 300 calls at once each leave one intact record. Each is larger than a pipe's or a page's worth.
set -eu
. "$(dirname "$0")/helpers.sh"

filler=$(printf '%070000d' 0)
script bin/nothing ''
script job 'for n in $(/usr/bin/seq 300); do nothing "$n" "$1" "$n" & done; wait'
expect_exit 0 record ./job "$filler"

for n in $(seq 300); do echo "\"$n\",\"$filler\",\"$n\""; done | sort > expected
grep '^{"record":"call",.*}}$' log | cut -d '[' -f 2 | cut -d ']' -f 1 | sort | cmp expected -
[ "$(wc -l < log)" = 302 ] || fail "the log has $(wc -l < log) lines"
