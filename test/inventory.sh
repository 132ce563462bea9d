#!/bin/sh
# Approving and revoking real tools.
set -eu
. "$(dirname "$0")/helpers.sh"

expect_exit 0 "$PROGRAM" approve -i approved sort cut
digest=$(sha256sum < "$(command -v sort)" | cut -d ' ' -f 1)
cmp "$(command -v sort)" "approved/copies/$digest"
expect_text approved/approvals.json "$digest"

expect_exit 0 "$PROGRAM" revoke -i approved sort
expect_exit 2 "$PROGRAM" revoke -i approved sort
expect_text err "isn't in the inventory"
