#!/bin/sh
# In enforcing mode, only a tool that equals its saved copy runs.
set -eu
. "$(dirname "$0")/helpers.sh"

enforce() { record --enforce -i approved "$@"; }

# The job mustn't get as far as making the file ran.
expect_refusal() {
  rm -f ran
  expect_exit "$1" enforce ./job
  expect_text err "$2"
  [ ! -e ran ] || fail "a tool ran in spite of this: $2"
}

script bin/total ': > ran # v1'
cp -p bin/total original
"$PROGRAM" approve -i approved total cat env cp
script job 'total | cat'
expect_exit 0 enforce ./job
[ -e ran ] || fail "an approved tool didn't run"

# This edit keeps the size and the time, and the pipeline hides the refusal from the script.
script bin/total ': > ran # v2'
touch -r original bin/total
expect_refusal 126 'refused total: changed since approval'

expect_exit 0 record -i approved ./job
[ -e ran ] || fail "a changed tool was refused in recording mode"
expect_text log '"verdict":"changed"'

mv bin/total edited
cp original bin/total
script job 'total; /bin/rm ran; cp edited bin/total; total'
expect_refusal 126 'changed since approval'

# The tool is edited after its check, while its call has the log open and waits for its turn.
cp -p original bin/total
script job 'exec 9< log; /usr/bin/flock 9; (exec 9<&-; : > started; exec total) &
  until [ -e started ] && /bin/ls -l /proc/$!/fd | /bin/grep -q "/log$"; do /bin/sleep 0.02; done
  /bin/cp -p edited bin/total; exec 9<&-; wait $!'
expect_refusal 126 'it changed just after its check'

script job 'cp edited bin/cat; cat'
expect_refusal 126 'refused cat: changed since approval'

script bin/stranger ': > ran'
script job 'env -i PATH="$PATH" stranger'
expect_refusal 126 'refused stranger: not approved'

script job 'cp edited bin/newcomer; newcomer'
expect_refusal 127 'newcomer: not found'

script job '/bin/rm bin/total; total'
expect_refusal 127 'refused total: not on the search path'

# An approved tool passes its check but can't be started, and the pipeline hides that too.
printf '#!/no/interpreter\n' > bin/broken
chmod +x bin/broken
cp original bin/total
rm bin/cat
"$PROGRAM" approve -i approved broken
script job 'broken | cat'
expect_refusal 126 "the script exited with 0, but 1 of its calls didn't run"
expect_exit 0 record -i approved ./job

# The same goes for a tool that was built for another processor, which bytes 18 and 19 name.
cp /bin/true bin/broken
printf '\377\377' | dd of=bin/broken bs=1 seek=18 conv=notrunc 2> /dev/null
"$PROGRAM" approve -i approved broken
expect_refusal 126 "the script exited with 0, but 1 of its calls didn't run"

rm approved/copies/*
script job 'total'
expect_refusal 126 'its saved copy is missing or damaged'

# When recording, a tool whose copy is missing or damaged runs, and the log has the truth about it.
digest=$(sha256sum < bin/total | cut -d ' ' -f 1)
for spoil in true "cp edited approved/copies/$digest"; do
  $spoil
  rm -f ran
  expect_exit 0 record -i approved ./job
  [ -e ran ] || fail "a tool with a bad copy was refused in recording mode"
  expect_text log "\"sha256\":\"$digest\",\"verdict\":\"bad_copy\",\"is_allowed\":true"
  expect_exit 1 "$PROGRAM" report log
  expect_text out 'total  # its saved copy is missing or damaged'
done

expect_exit 2 record --enforce ./job
expect_exit 125 record --enforce -i nowhere ./job
