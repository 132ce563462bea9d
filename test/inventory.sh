#!/bin/sh
# Approving and revoking real tools.
set -eu
. "$(dirname "$0")/helpers.sh"

expect_exit 0 "$PROGRAM" approve -i approved sort cut
digest=$(sha256sum < "$(command -v sort)" | cut -d ' ' -f 1)
cmp "$(command -v sort)" "approved/copies/$digest"
expect_text approved/approvals.json "$digest"

expect_exit 0 "$PROGRAM" revoke -i approved sort
expect_exit 2 "$PROGRAM" revoke -i approved sort
expect_text err "isn't in the inventory"

# Approving a run takes the tools that ran, and only while they're as they were then.
script bin/total 'wc -l < /dev/null'
expect_exit 0 record total
expect_exit 0 "$PROGRAM" approve-run -i from_run log
expect_exit 0 "$PROGRAM" check -i from_run
expect_output 'total: approved
wc: approved'

script bin/total 'uname'
expect_exit 2 "$PROGRAM" approve-run -i from_run log
expect_text err "isn't the same as when it was called"

expect_exit 126 record --enforce -i from_run total
expect_exit 0 "$PROGRAM" approve-run -i from_run log
expect_exit 1 "$PROGRAM" check -i from_run
expect_text out 'total: changed since approval'

# A saved copy lets in just those that its tool does, and never gives them its owner's rights.
umask 022
script bin/query 'password=secret'
digest=$(sha256sum < bin/query | cut -d ' ' -f 1)
for mode in 0700 0755 0500 0750 4755 2555; do
  chmod "$mode" bin/query
  expect_exit 0 "$PROGRAM" approve -i private query
  saved=$(stat -c %a "private/copies/$digest")
  [ "$saved" = "${mode#?}" ] || fail "a tool with mode $mode has a copy with mode $saved"
done
[ "$(ls -A private/copies)" = "$digest" ] || fail "a draft of the copy was left behind"

expect_exit 2 sh -c '"$PROGRAM" check -i private > /dev/full'
