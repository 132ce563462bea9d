#!/bin/sh
# A tool only runs once the run's own log has its record, and only the log's owner can read that.
set -eu
. "$(dirname "$0")/helpers.sh"

umask 022
script bin/total ': > ran'

script job 'total secret'
expect_exit 0 record ./job
[ "$(stat -c %a log)" = 600 ] || fail "others can read the log"
rm ran

script job '/bin/rm log; total secret; echo $?'
expect_exit 125 record ./job
expect_output 125
[ ! -e ran ] || fail "a tool ran though the log was gone"
[ ! -e log ] || fail "a new log took the old one's place"

# The log is removed while a call has it open and waits for its turn.
script job 'exec 9< log; /usr/bin/flock 9; (exec 9<&-; : > started; exec total secret) &
  until [ -e started ] && /bin/ls -l /proc/$!/fd | /bin/grep -q "/log$"; do /bin/sleep 0.02; done
  /bin/rm log; exec 9<&-; wait $!; echo $?'
expect_exit 125 record ./job
expect_output 125
[ ! -e ran ] || fail "a tool ran though the log was gone"
[ ! -s log ] || fail "a new log got the arguments: $(cat log)"

# The script doesn't notice that a call couldn't be recorded, but the run and its report do.
"$PROGRAM" approve -i approved total cat
for job in '(ulimit -f 0; total) | cat' '(ulimit -n 4; total) | cat' \
  '/bin/mv log moved; total; /bin/mv moved log'; do
  script job "$job"
  for code_and_command in '0 record' '126 record --enforce'; do
    expect_exit $code_and_command -i approved ./job
    [ ! -e ran ] || fail "a tool ran without a record: $job"
    expect_exit 1 "$PROGRAM" report log
    expect_text out "! A call couldn't be recorded"
  done
done

# The next run removes this one's log and takes its name, as overlapping cron jobs might.
mkfifo paused resumed
script job 'uname | cat; echo > paused; read -r _ < resumed; total; true'
(code=0; record --enforce -i approved ./job 2> first_err || code=$?; echo $code > first_code) &
read -r _ < paused
record /bin/true
cp log second_log
echo > resumed
wait
expect_text first_code 125
[ ! -e ran ] || fail "a tool ran though its run's log was gone"
cmp log second_log

# The script saves its own output under the log's name.
script job 'echo figures > log; total; true'
expect_exit 125 record ./job
[ ! -e ran ] || fail "a tool ran though its run's log was overwritten"
[ "$(cat log)" = figures ] || fail "records were added to another file: $(cat log)"

# This is what a stand-in leaves if it's killed as it writes.
script job 'printf "{\"record\":\"call\"," >> log; cat < /dev/null'
expect_exit 126 record --enforce -i approved ./job
expect_text err 'the log may lack calls'
expect_exit 1 "$PROGRAM" report log
expect_text out '! Line 2 of the log is damaged'

# Once a script has cleared out TMPDIR, its calls go straight to the original search path.
script job '/bin/rm -r "$TMPDIR"/*; total'
expect_exit 0 record ./job
expect_exit 1 "$PROGRAM" report log
expect_text out 'or the stand-ins were removed'

# A script that upgrades a tool by way of `command -v` writes to its stand-in.
script upgrade ''
script job '/bin/cp -f upgrade "$(command -v total)"; total'
expect_exit 126 record --enforce -i approved ./job
expect_exit 1 "$PROGRAM" report log

# However the stand-ins are changed, even for a while, the run knows that it has a gap.
for harm in '/bin/rm "$it"' '/bin/rm -r "${it%/*}"' '/bin/chmod -x "$it"' \
  '/bin/chmod +w "$it"; : > "$it"' '/usr/bin/install upgrade "$it"' \
  '/bin/ln -sf "$PWD/upgrade" "$it"' '/bin/cp upgrade "${PATH%%:*}"; upgrade' \
  '/bin/mv "$it" aside; total; /bin/sleep 0.1; /bin/mv aside "$it"'; do
  script job "it=\$(command -v total); $harm; total; true"
  for code_and_command in '0 record' '126 record --enforce'; do
    expect_exit $code_and_command -i approved ./job < /dev/null
    expect_exit 1 "$PROGRAM" report log
    expect_text out 'or the stand-ins were removed'
  done
done

# A stand-in can't be written to by accident, and just looking at one is no gap.
script job 'stat -c %a "$(command -v total)"; cksum < "$(command -v total)" > /dev/null'
expect_exit 0 record ./job
expect_output 500
expect_exit 0 "$PROGRAM" report log
