#!/bin/sh
# The script runs as it would without the wrapper.
set -eu
. "$(dirname "$0")/helpers.sh"

script job 'read -r line; echo "$line $1 $2 $STET_EXAMPLE"; echo extra >&7; exit 3'
echo typed > in
export STET_EXAMPLE=kept
expect_exit 3 record ./job --log 'a b' < in 7> seven
expect_output 'typed --log a b kept'
expect_text seven extra
expect_text log '"ending":{"exited":3}'

expect_exit 125 "$PROGRAM" run --log log ./job
expect_text err 'exists'

script job 'kill -KILL $$'
expect_exit 137 record ./job

echo 'echo "no first line: $1"' > job
expect_exit 0 record ./job fine
expect_output 'no first line: fine'

chmod -x job
expect_exit 126 record ./job
expect_exit 127 record ./nothing
[ ! -e log ] || fail "a run that never began left a log"

# As in a shell, a file that the system won't run only goes to sh if its first line is text.
script job 'bare'
while read -r expected contents; do
  printf "$contents" > bin/bare
  chmod +x bin/bare
  for command in bin/bare ./job; do
    expect_exit "$expected" record "$command"
  done
done << 'END'
0
7 exit 7
7 exit 7\n\0payload
7 #%0200d\nexit 7
126 \0\nexit 7
126 exit 7\0\n
126 \177ELF\2\1\1\0\nexit 7
END
