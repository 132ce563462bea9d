#!/bin/sh
# A script may call whichtools itself, which then finds stand-ins on its search path.
set -eu
. "$(dirname "$0")/helpers.sh"

script bin/total 'echo "total of $1"'
cp bin/total original

# A tool that's approved inside one run, and then changed, is refused inside another.
expect_exit 0 record "$PROGRAM" approve -i approved total
script bin/total 'echo changed'
expect_exit 126 record "$PROGRAM" run --log inner -i approved --enforce total
expect_text err 'refused total: changed since approval'

# Prints what each command says of a tool, before and after it changes.
script audit 'rm -rf ok from_run; cp original bin/total
  "$PROGRAM" approve -i ok total basename xargs; ls ok/copies
  for version in first second; do
    "$PROGRAM" check -i ok
    for options in "" "-i ok" "-i ok --enforce"; do
      rm -f inner; "$PROGRAM" run --log inner $options ./job; echo "exit code $?"
      "$PROGRAM" report inner | grep -vE "^(Started|Search path):"
      "$PROGRAM" approve-run -i from_run inner; grep -v approved_at from_run/approvals.json
    done
    echo "# edited" >> bin/total
  done'
script job 'echo june | xargs total; basename a/b'
./audit > alone 2>&1

# They say the same inside one run or two, and where a link on the search path leads to a stand-in.
mkdir links
script linked 'ln -sf "$(command -v total)" links; PATH="$PWD/links:$PATH" ./audit'
for command in ./audit "$PROGRAM run --log middle ./audit" ./linked; do
  record $command > inside 2>&1
  diff alone inside || fail "whichtools answers differently inside: $command"
  [ "$(grep -c '"tool":"total"' log)" = 5 ] || fail "the outer run missed calls: $command"
done

# An inner run is no way around the outer one's inventory.
expect_exit 126 record -i approved --enforce "$PROGRAM" run --log watching ./job
expect_text err 'refused xargs: not approved'

# A name that only leads back to its own stand-in has no tool.
script job 'ln -sf "$(command -v total)" bin/total; total'
expect_exit 127 record ./job
