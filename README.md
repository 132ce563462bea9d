# whichtools

Runs a script behind a search path of recording stand-ins, lists the helper programs that it
called, and holds them to an approved inventory. It's for Linux.

Build it with `stet release -o out/whichtools`, and put out/whichtools on your PATH.

## Using it

    printf '#!/bin/sh\nseq 3 | sort -r | xargs basename -a\n' > monthly.sh && chmod +x monthly.sh

    whichtools run --log first.log ./monthly.sh     # watch it, and refuse nothing
    whichtools report first.log                     # see what it called
    whichtools approve-run -i approved first.log    # approve those tools, saving a copy of each
    whichtools approve -i approved cut wc           # approve more by name
    whichtools revoke -i approved wc

    whichtools run --log june.log -i approved --enforce ./monthly.sh
    whichtools report june.log                      # shows cut as an unused approval
    whichtools check -i approved                    # has any tool changed since its approval?

With `-i` but no `--enforce`, changed and unapproved tools still run, and the report marks them.
A report has the call tree, each tool's path and digest, the unused approvals, and what it couldn't
see. If `sort` had been upgraded and `basename` never approved, its tree would be:

    ./monthly.sh
    ├─ seq 3
    ├─ sort -r  # changed since approval
    └─ xargs basename -a
       └─ basename -a 3 2 1  # not approved

An approved tool is *missing* if the search path has no runnable file of its name when the run
begins. `run` warns of each on standard error, whether or not the script calls it. The script still
runs, and finds the tool absent. The report names it among what it can't see and not as an unused
approval, even if the tool is later restored or revoked.

| Command | Exit code |
|-|-|
| `run` | The script's own. 125 if whichtools failed, and 126 or 127 if the script couldn't be run or found. With `--enforce`, 126 in place of 0 if any call didn't run, the log has a damaged line or has lost records, or an approved tool was missing |
| a call in the script | The tool's own. 125 if it couldn't be recorded, 126 if it was refused, 127 if the tool is gone |
| `report` | 1 if it marks a call, or knows of a gap in the log, such as a missing tool |
| `check` | 1 if an approved tool has changed, is gone or can't be checked |
| any | 2 for a wrong command line and, apart from `run`, for any other failure |

## How it works

`run` makes a private folder in `$TMPDIR`, with a hard link to a copy of whichtools for each tool
on PATH, and puts that folder on the script's PATH. When a link is called, it finds the real tool
on the original PATH, compares it byte for byte with its saved copy, adds a line of JSON to the
log, and becomes the tool by exec. That adds about 2 ms to a call of a small tool, and a second for
each gigabyte of a large one. Each record is synced, so a slow disk adds more.

**It isn't a sandbox.** A call by absolute path never meets a stand-in, so it's neither seen nor
refused, and the report names the other such cases. The script runs as you, so a hostile one could
edit the log or the inventory. Only a tool's own file is checked, and not the libraries that it
loads. A file that's swapped in the instant before the exec goes unnoticed.

**A call of a name that's neither approved nor on the search path leaves no trace.** It has no
stand-in, so it isn't logged or reported, and a script that ignores its failure still passes.

## What's proved, and what's tested

Proved:
- A stand-in only launches the file that the search of the original path returned, with the
  arguments that it read. Of a list of candidates, the first that can be run is chosen.
- In enforcing mode, it only launches a file whose digest is approved under that tool's name, and
  for which the comparison with a saved copy succeeded.
- It only launches a tool once a record of that name, path and arguments has been added to the log.
- A record's JSON reads back as the same record.
- Before the script starts, each approved tool has been searched for. If it was found, it's among
  those to get a stand-in. If not, it's left out of them, and logged as missing.
- With a tool logged as missing, the exit code that's chosen at an enforcing run's end is never 0.
- An approval is counted as unused exactly when its tool wasn't missing and no recorded call names
  it. A run with an inventory isn't judged clean if a call failed its check or a tool was missing,
  and no run is if its log is damaged or unfinished.

Only tested:
- Turning PATH into candidates, telling which can be run, and opening, hashing and comparing files.
- That stand-ins are made and get their run's settings, and that arguments, streams, variables and
  signals reach the real tool intact. Scripts compare real runs with and without the stand-ins.
- That simultaneous calls each leave one intact line: with 300 real processes, and in a simulation
  with a failing disk.
- That approvals survive a kill, a power cut and another change at the same time.
- The call tree, the report's text, the warnings, the exact exit codes, and the wait for
  background jobs.
