#!/bin/sh
# A run that begins without an approved tool says so, and never passes.
set -eu
. "$(dirname "$0")/helpers.sh"

# Each of these takes the names that it expects, in order.
expect_warnings() {
  for tool; do
    printf '%s\n' "whichtools: $tool is approved but isn't on the search path"
  done | diff - err || fail "expected warnings of: $*"
}

expect_gaps() {
  for tool; do
    printf '%s\n' "  ! $tool is approved but wasn't on the search path when the run began, so its calls are unseen."
  done > expected
  grep '^  !' out | diff expected - || fail "expected gaps for: $*"
}

expect_unused() {
  printf '  %s\n' "$@" > expected
  sed -n '/^Unused/,/^$/p' out | grep '^  ' | diff expected - || fail "expected as unused: $*"
}

script bin/total 'echo 42'
"$PROGRAM" approve -i approved total sort cut
mv bin/total uninstalled

script job 'total 2> /dev/null | sort'
expect_exit 126 record -i approved --enforce ./job
expect_warnings total
expect_exit 1 "$PROGRAM" report log
expect_gaps total
expect_unused cut
mv log first_log
mv out first_report

# The script still runs, finds the tool absent, and keeps any exit code but 0.
script job 'total | { read n; echo "total: $n"; }'
expect_exit 126 record -i approved --enforce /bin/sh job
expect_output 'total: '
expect_exit 0 record -i approved /bin/sh job
expect_output 'total: '
expect_text err 'total is approved but'

script job 'echo stopping; exit 3'
expect_exit 3 record -i approved --enforce /bin/sh job
expect_output stopping
expect_warnings total

script job 'if command -v total > /dev/null; then total; else echo fallback; fi'
expect_exit 126 record -i approved --enforce /bin/sh job
expect_output fallback
expect_warnings total

# Restoring or revoking the tool mends the next run, and leaves the first one's report as it was.
cp uninstalled bin/total
expect_exit 0 record -i approved --enforce /bin/sh job
expect_output 42
expect_warnings
expect_exit 1 "$PROGRAM" report first_log
cmp first_report out

rm bin/total
"$PROGRAM" revoke -i approved total
expect_exit 0 record -i approved --enforce /bin/sh job
expect_output fallback
expect_warnings
expect_exit 1 "$PROGRAM" report first_log
cmp first_report out

# It's the same however a tool was lost, in either mode, and though the script never calls it.
lose() {
  case $1 in
    removed) rm "$2" ;;
    not_executable) chmod -x "$2" ;;
    folder) rm "$2" && mkdir "$2" ;;
    broken_link) ln -sf nowhere "$2" ;;
    link_loop) rm "$2" && ln -s "$PWD/$2" "$2" ;;
  esac
}

mkdir spare
script job 'command -v zeta || command -v ledger-total || echo absent'
for way in removed not_executable folder broken_link link_loop; do
  rm -rf bin/*
  for tool in zeta ledger-total; do
    script "bin/$tool" ''
    script "spare/$tool" ''
    "$PROGRAM" approve -i approved "$tool"
    lose "$way" "bin/$tool"
  done

  for code_and_command in '0 record' '126 record --enforce'; do
    expect_exit $code_and_command -i approved ./job
    expect_output absent
    expect_warnings ledger-total zeta
    expect_exit 1 "$PROGRAM" report log
    expect_gaps ledger-total zeta
    expect_unused cut sort
  done

  # A tool isn't missing if a later folder has it.
  (PATH="$PATH:$PWD/spare" && expect_exit 0 record --enforce -i approved ./job)
  expect_warnings
  expect_exit 0 "$PROGRAM" report log
  expect_unused cut ledger-total sort zeta
done

# The warnings come before anything that the script prints.
script job 'echo started >&2'
expect_exit 0 record -i approved ./job
[ "$(sed -n '3,$p' err)" = started ] || fail "the warnings didn't come first: $(cat err)"
