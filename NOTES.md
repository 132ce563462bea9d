# Notes

## Open questions
- Does rule 8 cover a tool that leaves the search path during the run, because it's removed or
  because the script does a cd and PATH has a relative folder? Its stand-in stays, so `command -v`
  still succeeds, though a call is recorded and refused with 127. Without the stand-in, that call
  would leave no trace, and the run would pass.
- Rule 3 has a race: a tool that's replaced between its last check and the exec runs, and is logged
  as approved. With a swap every 3 ms, 96 of 1,000 calls did. Is that acceptable? Running the saved
  copy would close it, but would break rule 1, set-id tools and those that find files beside them.
- Should an enforcing run exit with 126 if it leaves background jobs, as after `--wait`? It exits
  with 0, though their later calls fail. Its report does name the gap.
- Should a PATH entry that begins with `~` be refused? It's taken literally, as by dash and xargs.
  Bash expands it, so a bash script can silently get a different tool than it would have (rule 1).
  Likewise, a helper with no #! line is run by /bin/sh, where bash would have run it itself.
- Is a search path enough? An enforcing run still passes, with a clean report, after an unapproved
  tool runs by `env -i` or `command -p`, after a call of an unknown name, and after a stand-in dies
  before its record, as under `timeout` or `ulimit -v 50000`. Seeing those takes tracing the script.
- Must a wrapper work if it runs the next tool of its own name, as ccache does? It fails with 126.
  Resuming the search after the wrapper would mend that, but break a tool that calls itself.
- Must `command -v` give a tool's real place? It gives the stand-in's, so a script can't copy the
  tool, find files beside it, or work in its folder with `.` on PATH. If a script replaces that file,
  or root writes to it, what's put there runs unchecked, and the run only fails afterwards.
- Should the log have a tool's absolute path? It has the one from PATH, so if that's relative and
  the script did a cd, `approve-run` fails unless it's run from that folder.
- Should `approve-run` refuse a log that's cut off or damaged? It approves the calls that it can
  read, and gives no warning.

## Rules that must always hold
1. An allowed call reaches the tool that my own search path would have chosen.
2. The tool gets the arguments that my script gave it, byte for byte.
3. In enforcing mode, a tool that is unapproved, changed or impossible to check never runs.
4. No tool runs through a stand-in without leaving a record.
5. Calls made at the same moment each leave exactly one intact record.
6. The report shows every recorded call once, under its caller, and says what it couldn't see.
7. A run that began with an approved tool missing never gets a clean report, and never exits with 0
   when enforcing.
8. A script never finds a tool that its own search path wouldn't have found.

## Other rules
- A tool gets its caller's argv[0], except where that would lead it back to its stand-in. A call by
  the stand-in's full path, and a call of Python or GCC, get the real tool's path instead. Another
  tool that finds its files by argv[0] has to be added to `looks_itself_up`.
- A call that's nested over 1,000 deep is stopped. So a tool such as ccache, which runs the next
  tool of its own name on PATH, fails and doesn't fill the disk.
- An approval covers a name and its exact contents, and no place. An identical file in another
  folder of the search path is still approved.
- An approved tool in a folder that can be searched but not listed isn't missing, and gets a
  stand-in.
- A log that doesn't say which tools were missing is reported as having none.
- A log holds one run, and is never overwritten. Only its owner can read it, since arguments may be
  secret. In it, a byte that isn't UTF-8 is written as the code point U+10FE00 plus that byte.
- If the log is removed, overwritten or replaced by another file during a run, later calls can't be
  recorded and so don't run, and `run` exits with 125. A second start or end in a log is damage.
- If a call couldn't be recorded, or anything in the stand-ins' folder was removed, changed, added
  or hard-linked during the run, the report names that as a gap, without saying which calls. A log
  that doesn't say is reported as having no such gap. Like a damaged line in the log, it keeps an
  enforcing run from exiting with 0.
- Inside a run, every command of whichtools checks, logs and approves the real tool behind a
  stand-in. A call that an inner run allows goes on to the outer one, which records it too. If the
  outer run refuses it, only the outer run's log and exit code say so.
- A run and its report use the approvals as they stood when the run began.
- When enforcing, the stand-ins are the script's whole PATH, so a tool that's installed during the
  run isn't found. When recording, the original PATH follows them, and the report names such a tool
  if it's still there at the end.
- A text file with no #! line is run by /bin/sh, even if bash called it. Any other file that the
  system won't run doesn't start, and gives 126.
- A script's name with no slash is a call like any other, so `run sh job` needs `sh` approved.
- `run` waits for the script's background jobs, even daemons, until `--wait` is up or it's told to
  stop. It never kills them, and the report says how many were left.
- `run` passes SIGTERM, SIGHUP, SIGUSR1 and SIGUSR2 on to the script. It leaves SIGINT and SIGQUIT
  for the terminal to deliver. If `run` is killed outright, so is the script, and the stand-ins stay.
- Ignored signals stay ignored, except for SIGCHLD and SIGXFSZ, and for the script SIGPIPE too. The
  script starts with no signal blocked.
- The script and its tools get two more variables, WHICHTOOLS_CALLER and WHICHTOOLS_DEPTH.
- Calls with the same caller are listed in the order that they were recorded, which in a pipeline
  varies from run to run.
- `approve-run` leaves out refused calls, and approves nothing if a tool has changed since the run.
- Revoking or replacing an approval keeps its saved copy.
- A saved copy gets its tool's permissions as they were at the latest approval, less the umask, as
  with `cp`. So a user who can't read the copy can't pass the tool's check. A killed `approve` may
  leave a draft in copies/, which nothing reads.
