import ./call_log { End }
import ./inventory { Approval, Inventory }
import ./samples

fn quiet_end() -> End {
  End { at: Moment.epoch(), ending: :exited(0), left_running: 0, new_tools: [] }
}

fn run_of(calls: [Call], approved: [Text]) -> Run {
  approval = Approval { path: "", sha256: "", approved_at: Moment.epoch() }
  var start = samples.start()
  start.inventory = Inventory {
    folder: "/approved",
    approvals: Map.of(approved, name => (name, approval)),
  }

  Run { start, calls, end: quiet_end() }
}

test "a whole report" {
  var run = run_of(
    [
      samples.call("total"),
      Call { ..samples.call("curl"), verdict: :unapproved, is_allowed: false },
      Call { ..samples.call("sort", "total"), arguments: ["#", "a\nb"] },
      Call { ..samples.call("sort", "total"), id: "again" },
    ],
    ["wc", "sort", "total", "awk"],
  )
  run.start.mode = :enforcing
  run.launch_failures["again"] = "busy"

  expected = """
    Script:       ./report.sh
    Started:      1970-01-01T00:00:00.000Z
    Search path:  /bin
    Inventory:    /approved
    Mode:         enforcing
    Outcome:      exited with 0

    Call tree
      ./report.sh
      ├─ total
      │  ├─ sort '#' $'a\\nb'
      │  └─ sort  # didn't start: busy
      └─ curl  # REFUSED: not approved

    Tools called
      curl   /bin/curl   sha256:digest-of-cu  not approved  1 call
      sort   /bin/sort   sha256:digest-of-so  approved      2 calls
      total  /bin/total  sha256:digest-of-to  approved      1 call

    Unused approvals
      awk
      wc

    What this report can't see
      {blind_spots.join("\n  ")}

    """

  expect render(run) == expected
  expect not is_clean(run)
}

test "a changed tool is a finding even if it ran, but an unused approval isn't" {
  changed = run_of([Call { ..samples.call("sort"), verdict: :changed }], ["sort"])
  expect render(changed).contains("└─ sort  # changed since approval\n")
  expect not is_clean(changed)
  expect is_clean(run_of([samples.call("sort")], ["sort", "wc"]))
}

test "with no inventory, the report says nothing of approval" {
  run = Run {
    start: samples.start(),
    calls: [Call { ..samples.call("sort"), verdict: :unapproved }],
    end: quiet_end(),
  }

  expect not render(run).contains("not approved")
  expect is_clean(run)
}

test "each gap in the log is named" {
  quiet = run_of([], [])
  (run, warning) = each(
    (Run { ..quiet, end: none }, "! The log has no end"),
    (Run { ..quiet, damaged_lines: [3] }, "! Line 3 of the log is damaged"),
    (Run { ..quiet, end: End { ..quiet_end(), has_lost_records: true } }, "couldn't be recorded"),
    (Run { ..quiet, end: End { ..quiet_end(), left_running: 2 } }, "2 jobs in the background"),
    (Run { ..quiet, end: End { ..quiet_end(), new_tools: ["jq"] } }, "! jq appeared"),
  )

  expect render(run).contains(warning)
  expect not is_clean(run)
}

test "a missing tool is a gap and not an unused approval, even if the log has no end" {
  var run = run_of([], ["total", "cut", "a\nb"])
  run.start.missing_tools = ["a\nb", "total"]
  run.start.mode = each(:recording, :enforcing)
  run.end = each(some(quiet_end()), none)

  gap = "is approved but wasn't on the search path when the run began, so its calls are unseen."
  expect render(run).contains(
    "Unused approvals\n  cut\n\nWhat this report can't see\n  ! $'a\\nb' {gap}\n  ! total {gap}\n"
  )
  expect not is_clean(run)
}

test "each call's line is indented one level more than its caller's" (choices: List<u8>) {
  var calls = List<Call>(), depths = List<Int>()
  for at, choice in choices {
    parent = Int(choice) % (at + 1) - 1  // An earlier call, or -1 for the script.
    calls.push(if parent < 0 { samples.call("t{at}") } else { samples.call("t{at}", "t{parent}") })
    depths.push(if parent < 0 { 1 } else { depths[parent] + 1 })
  }

  lines = tree(run_of(calls, []))
  for at, depth in depths {
    indents = lines.filter_map(line => line.strip_suffix("─ t{at}")?.char_count())
    expect indents == [3 * depth - 2]
  }
}

test "whatever a log holds, its report has no control codes" (run: Run) {
  expect render(run).chars.all(c => c == '\n' or not c.is_unsafe_to_print())
  expect tree(run).size == run.calls.size + 1
}
