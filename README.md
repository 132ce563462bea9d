# whichtools

Runs a script behind a search path of recording stand-ins, lists the helper programs that it
called, and holds them to an approved inventory. It's for Linux.

Build it with `stet release -o out/whichtools`, and put out/whichtools on your PATH.

## Using it

    printf '#!/bin/sh\nseq 3 | sort -r | xargs basename -a\n' > monthly.sh && chmod +x monthly.sh

    whichtools run --log first.log ./monthly.sh     # watch it, and refuse nothing
    whichtools report first.log                     # see what it called
    whichtools approve-run -i approved first.log    # approve those tools, saving a copy of each
    whichtools approve -i approved cut wc           # approve more by name
    whichtools revoke -i approved wc

    whichtools run --log june.log -i approved --enforce ./monthly.sh
    whichtools report june.log                      # shows cut as an unused approval
    whichtools check -i approved                    # has any tool changed since its approval?

With `-i` but no `--enforce`, changed and unapproved tools still run, and the report marks them.
A report has the call tree, each tool's path and digest, the unused approvals, and what it couldn't
see. If `sort` had been upgraded and `basename` never approved, its tree would be:

    ./monthly.sh
    ├─ seq 3
    ├─ sort -r  # changed since approval
    └─ xargs basename -a
       └─ basename -a 3 2 1  # not approved

An approved tool is *missing* if the search path has no runnable file of its name when the run
begins. `run` warns of each on standard error, whether or not the script calls it. The script still
runs, and finds the tool absent. The report names it among what it can't see and not as an unused
approval, even if the tool is later restored or revoked.

| Command | Exit code |
|-|-|
| `run` | The script's own. 125 if whichtools failed, and 126 or 127 if the script couldn't be run or found. With `--enforce`, 126 in place of 0 if any call didn't run, the log has a damaged line or has lost records, or an approved tool was missing |
| a call in the script | The tool's own. 125 if it couldn't be recorded, 126 if it was refused, 127 if the tool is gone |
| `report` | 1 if it marks a call, or knows of a gap in the log, such as a missing tool |
| `check` | 1 if an approved tool has changed, is gone or can't be checked |
| any | 2 for a wrong command line and, apart from `run`, for any other failure |

## How it works

`run` makes a private folder in `$TMPDIR`, with a hard link to a copy of whichtools for each tool
on PATH, and puts that folder on the script's PATH. When a link is called, it finds the real tool
on the original PATH, compares it byte for byte with its saved copy, adds a line of JSON to the
log, and becomes the tool by exec. That adds about 2 ms to a call of a small tool, and a second for
each gigabyte of a large one. Each record is synced, so a slow disk adds more. Calls wait their turn
for the log, which is slow for a crowd: 300 at once take 0.3 s in all, and 2,000 take about 20 s.

**It isn't a sandbox.** A call by absolute path never meets a stand-in, so it's neither seen nor
refused, and the report names the other such cases. The script runs as you, so a hostile one could
edit the log, the inventory or the stand-ins. Only a tool's own file is checked, and not the
libraries that it loads. A file that's swapped in the instant before the exec goes unnoticed.

**A call of a name that's neither approved nor on the search path leaves no trace.** It has no
stand-in, so it isn't logged or reported, and a script that ignores its failure still passes. Nor
does a stand-in that's killed or runs out of memory before it begins its record, though its tool
hasn't run either.

## What's proved, and what's tested

The proofs are about what whichtools asks of the system, and what it does with the answers. Each
covers one process, so whatever passes from one process to another is only tested.

If a script calls whichtools itself, the search finds the outer run's stand-in. That is then what's
launched, while the tool behind it is what's checked and logged. Telling a stand-in from a tool, and
finding the tool behind one, are only tested.

**Settings**
- Proved: The log's first line and the settings saved for the stand-ins have the mode and inventory
  from the command line, and the PATH that `run` was given. Those settings name the log that was
  asked for, and a stand-in that reads them back uses them. The script is started with the stand-ins
  first on its PATH, and alone there when enforcing.
- Only tested: parsing the command line, loading the inventory, that a stand-in knows its own name
  and its run's folder, and that variables reach the script.

**Which tool runs**
- Proved: A stand-in only launches the file from the first entry of the original PATH that has a
  regular, executable file of that name. It passes the arguments that it got, byte for byte, and
  only hands them to `sh` on a second try.
- Only tested: that a real shell chooses the same file, that only text goes to `sh`, and that
  argv[0], streams, variables and signals arrive intact, apart from the exceptions in NOTES.md.
  Scripts compare real runs with and without the stand-ins.

**Enforcing**
- Proved: A tool is only launched if its digest is approved under its name, and that same file was
  found equal to the inventory's copy for that digest. The comparison is right if neither file
  changes during it. An allowed call that has been recorded is launched, unless it's nested too
  deep, its tool seems to have just changed, or whichtools itself fails.
- Only tested: working out the digest, where copies are kept, and noticing an edit made while the
  call waits for the log.

**Records**
- Proved: Before a tool is launched, its call has exactly one record, added to the run's log as a
  line of its own and synced. In either mode, the record has the path that was found and the digest
  and verdict of its check. If the tool doesn't start, the log says so, or else the stand-in tries
  to mark the run as having lost a record. A record reads back as it was written. It's only added to
  a file that begins as the run's own log did.
- Only tested: the lock that keeps simultaneous calls apart, with 300 real processes and in
  simulations with a failing disk. That the log is private, that two runs' logs begin differently,
  and that the mark reaches the report.

**Stand-ins**
- Proved: An approved tool gets a link if the search found it, and is otherwise logged as missing.
  Any other name only gets one if it can be run from a folder of PATH, and always does if that
  folder's listing showed it.
- Only tested: listing a folder, that the links work, and noticing that they changed during the run.

**Exit code of `run`**
- Proved: Unless whichtools itself fails, it's the script's own, except that an enforcing run may
  give 126 for 0. An enforcing run only gives 0 if no approved tool was missing, and its own log
  has no refusal, launch failure, damaged line or lost record.
- Only tested: learning how the script ended, the wait for background jobs, and the codes for
  whichtools' own failures.

**The report**
- Proved: Each line that reads as a call is kept, in order, and has one row in the tree, under its
  caller. A call that inherited the id of the script or of an earlier call has that caller. An
  approval is unused exactly when its tool wasn't missing and no call names it. `report` exits with
  0 only if the log has none of the gaps that it can record, and every call started and passed any
  inventory.
- Only tested: splitting the log into lines, finding the caller after the environment was cleared,
  noticing new tools, and all of the text.

**Approving**
- Proved: `approve-run` hands the inventory just the tools whose calls were allowed, each with the
  digest that was logged, or else hands it none.
- Only tested: saving approvals and copies, a copy's permissions, `approve`, `revoke` and `check`.
  That approvals survive a kill, a power cut and another change at the same time.
