#!/bin/sh
# A script may call whichtools itself, which then finds stand-ins on its search path.
set -eu
. "$(dirname "$0")/helpers.sh"

script bin/total 'echo "total of $1"'
cp bin/total original

# A tool that's approved inside one run, and then changed, is refused inside another.
expect_exit 0 record "$PROGRAM" approve -i approved total
script bin/total 'echo changed'
expect_exit 126 record "$PROGRAM" run --log inner -i approved --enforce total
expect_text err 'refused total: changed since approval'
