#!/bin/sh
# A tool only runs once the run's own log has its record, and only the log's owner can read that.
set -eu
. "$(dirname "$0")/helpers.sh"

umask 022
script bin/total ': > ran'

script job 'total secret'
expect_exit 0 record ./job
[ "$(stat -c %a log)" = 600 ] || fail "others can read the log"
rm ran

script job '/bin/rm log; total secret; echo $?'
expect_exit 125 record ./job
expect_output 125
[ ! -e ran ] || fail "a tool ran though the log was gone"
[ ! -e log ] || fail "a new log took the old one's place"

# The log is removed while a call has it open and waits for its turn.
script job 'exec 9< log; /usr/bin/flock 9; (exec 9<&-; : > started; exec total secret) &
  until [ -e started ] && /bin/ls -l /proc/$!/fd | /bin/grep -q "/log$"; do /bin/sleep 0.02; done
  /bin/rm log; exec 9<&-; wait $!; echo $?'
expect_exit 125 record ./job
expect_output 125
[ ! -e ran ] || fail "a tool ran though the log was gone"
[ ! -s log ] || fail "a new log got the arguments: $(cat log)"
