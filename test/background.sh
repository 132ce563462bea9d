#!/bin/sh
# Signals, and jobs that outlive the script.
set -eu
. "$(dirname "$0")/helpers.sh"

# This job makes its call only once the script is gone.
script job '(while kill -0 $$ 2> /dev/null; do /bin/sleep 0.05; done; touch late) &'
expect_exit 0 record ./job
expect_text log '"tool":"touch"'
expect_text log '"left_running":0'

script job '/bin/sleep 60 & echo $! > pid'
expect_exit 0 record --wait 100ms ./job
kill "$(cat pid)"
expect_text log '"left_running":1'

# An orphan that has exited is reaped while the script is still running.
script job '(/bin/sleep 0.1 & echo $! > pid); read -r pid < pid
  while kill -0 "$pid" 2> /dev/null; do /bin/sleep 0.05; done'
expect_exit 0 record timeout 60 ./job

script job 'trap "echo stopping; exit 7" TERM; kill -TERM $PPID
  for n in $(seq 600); do /bin/sleep 0.1; done'
expect_exit 7 record ./job
expect_output stopping

script job 'kill -TERM $PPID; exec /bin/sleep 60'
expect_exit 143 record ./job
expect_text log '"ending":{"killed":15}'
[ -z "$(ls -A tmp)" ] || fail "the stand-ins were left behind"

script job 'cp /bin/echo bin/newcomer; newcomer reached'
expect_exit 0 record ./job
expect_output reached
expect_text log '"new_tools":["newcomer"]'
