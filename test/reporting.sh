#!/bin/sh
# The tree of real processes, through pipes, exec, cleared environments and orphans.
set -eu
. "$(dirname "$0")/helpers.sh"

script bin/outer 'echo a | xargs basename; env -i PATH="$PATH" inner; /bin/sh -c "uname -s"'
script bin/inner 'dirname b; /usr/bin/wc < /dev/null'
script bin/leaver '(while kill -0 $$ 2> /dev/null; do /bin/sleep 0.05; done; basename orphan) &'
script job 'outer "two words"; leaver'
"$PROGRAM" approve -i approved outer inner leaver xargs basename env dirname wc
expect_exit 0 record -i approved ./job

expect_exit 1 "$PROGRAM" report log
mv out report
sed -n '/^Call tree/,/^$/p; /^Unused/,/^$/p' report |
  sed 's/env -i .* inner/env -i PATH inner/' > out
expect_output "Call tree
  ./job
  ├─ outer 'two words'
  │  ├─ xargs basename
  │  │  └─ basename a
  │  ├─ env -i PATH inner
  │  │  └─ inner
  │  │     └─ dirname b
  │  └─ uname -s  # not approved
  └─ leaver
     └─ basename orphan

Unused approvals
  wc"
expect_text report 'Calls by absolute path'

expect_exit 0 record -i approved inner
expect_exit 0 "$PROGRAM" report log
expect_exit 2 "$PROGRAM" report job

# These calls leave no trace, so every report has to say that it can't see their kind.
expect_blind_spot() {
  script job "$2"
  expect_exit 0 record ./job
  expect_output Linux
  expect_exit 0 "$PROGRAM" report log
  tr -s ' \n' ' ' < out > report
  expect_text report "$1"
}

expect_blind_spot 'clears PATH' 'env -i uname'
expect_blind_spot 'command -p' 'command -p uname'
expect_blind_spot 'installed and removed' 'cp /bin/uname bin/brief; brief; rm bin/brief'
