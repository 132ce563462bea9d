#!/bin/sh
# Calls through stand-ins reach the right tool, which can't tell the difference.
set -eu
. "$(dirname "$0")/helpers.sh"

# The job has to print the same and exit the same way with the stand-ins as without them.
expect_transparent() {
  tool=$1
  printf '#!/bin/bash\n%s\n' "$2" > job
  chmod +x job
  plain_code=0
  ./job > plain_out 2> plain_err || plain_code=$?
  expect_exit "$plain_code" record ./job
  diff plain_out out && diff plain_err err || fail "this isn't transparent: $2"
  expect_text log "\"tool\":\"$tool\""
}

script bin/show 'echo "$0"; for word; do printf "[%s]" "$word"; done'
expect_transparent show 'show "" " " "*" --help -- "a
b" $(printf "\377 \364\217\272\200") ""'
expect_transparent cat 'cat /proc/self/cmdline; (exec -a sort cat /proc/self/cmdline)'
expect_transparent ls 'ls missing'
expect_transparent ls '"$(command -v ls)" missing'
expect_transparent yes 'yes | head -1; echo "${PIPESTATUS[*]}"'
expect_transparent sh 'sh -c "kill -INT \$\$"; echo $?'
expect_transparent diff 'diff <(echo a) <(echo b)'
expect_transparent grep 'trap "" HUP PIPE; umask 027; ulimit -Sn 99
  grep -hE "^(SigIgn|SigBlk|Umask|Max open)" /proc/self/status /proc/self/limits'
expect_transparent env 'STET_EXAMPLE=1 env | grep -vE "^(PATH|_|WHICHTOOLS_.*)=" | sort | cksum'
expect_transparent show 'cd /; env -i PATH="$PATH" show cleared'

echo 'echo "$0 has no first line: $1"' > bin/bare
chmod +x bin/bare
expect_transparent bare 'bare fine'

script "bin/$(printf 'odd \377')" 'echo odd'
expect_transparent show '"$(printf "odd \377")"; show'
[ "$(grep -c '"record":"call"' log)" = 2 ] || fail "the oddly named tool wasn't recorded"

# A tool that finds its files by argv[0], as GCC does, finds itself however the script reaches it.
# This one is a shell, which prints where its argv[0] leads.
cp /bin/sh bin/gcc
export WHERE='readlink -f "$(command -v "$0")"'
for call in gcc '"$it"' '"${it%/*}/./gcc"' ./compiler 'PATH=$PWD:$PATH compiler' \
  'cd "${it%/*}"; ./gcc'; do
  expect_transparent gcc "it=\$(command -v gcc); ln -sf \"\$it\" compiler
    ($call -c \"\$WHERE\"); rm compiler"
done
expect_transparent gcc 'exec -a worker gcc -c "echo \$0"'

# The choice is made at each call, and passes over what can't be run.
mkdir -p first/show second elsewhere
touch second/show
script elsewhere/show 'echo elsewhere'
PATH="$PWD/first:$PWD/second:.:$PATH"
expect_transparent show 'show; (cd elsewhere; env show)
  cp bin/show second; chmod +x second/show; env show; chmod -x second/show'

if python3 -m venv --without-pip venv 2> /dev/null; then
  PATH="$PWD/venv/bin:$PATH"
  expect_transparent python3 'python3 -c "import sys; print(sys.prefix)"'
fi

# A call that can't be recorded doesn't run.
script job 'mv log moved; /bin/mkdir log; touch ran; echo $?'
expect_exit 125 record ./job
expect_output 125
[ ! -e ran ] || fail "a call ran without a record"
rmdir log

printf '#!/no/interpreter\n' > bin/bare
expect_exit 127 record bare
expect_text log '"record":"launch_failure"'

# A tool that keeps finding its own stand-in is stopped.
script bin/circle 'exec circle'
expect_exit 126 record circle
expect_exit 1 "$PROGRAM" report log
expect_text out "circle  # didn't start: 'calls are nested over 1000 deep'"
expect_text out '1,001 calls'

[ -z "$(ls -A tmp)" ] || fail "the stand-ins were left behind"

mkdir a:b
export TMPDIR="$PWD/a:b"
expect_exit 125 record ./job
expect_text err 'set TMPDIR'
