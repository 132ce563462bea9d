// Words a run for an auditor.
import unicode
import ./call_log { Call, Run }
import ./call_tree
import ./quoting { quote }

pub fn render(run: Run) -> Text {
  var sections: List<Text> = [
    summary(run),
    section("Call tree", tree(run)),
    section("Tools called", tools(run)),
  ]
  if run.start.inventory is not none {
    sections.push(section("Unused approvals", unused_approvals(run).map(name => quote(name))))
  }

  sections.push(section("What this report can't see", gaps(run) + blind_spots))
  sections.join("\n")
}

// Whether the log has no known gaps, and every call started and passed any inventory that it had.
pub fn is_clean(run: Run) -> Bool {
  claim if result and run.start.inventory is not none {
    every call in run.calls { call.verdict == :approved }
  }

  claim if result { run.end is not none and run.damaged_lines.is_empty() }
  claim if result { run.start.missing_tools.is_empty() }

  // Nothing else keeps a run from being clean. With no inventory, a call only has to be allowed.
  claim result
    == (run.start.missing_tools.is_empty()
      and run.damaged_lines.is_empty()
      and run.launch_failures.is_empty()
      and run.end is some(end)
      and not end.has_lost_records
      and end.left_running == 0
      and (run.start.mode == :enforcing or end.new_tools.is_empty())
      and every call in run.calls {
        call.verdict == :approved or (run.start.inventory is none and call.is_allowed)
      })

  gaps(run).is_empty()
    and run.launch_failures.is_empty()
    and not run.calls.any(call => is_finding(run, call))
}

// With no inventory, nothing is approved, and that's no news.
fn is_finding(run: Run, call: Call) -> Bool {
  call.verdict != :approved and (run.start.inventory is not none or not call.is_allowed)
}

fn unused_approvals(run: Run) -> List<Text> {
  claim every name: Text {
    result.has(name)
      == (run.start.approves(name)
        and not run.start.missing_tools.has(name)
        and not run.calls.any(call => call.tool == name))
  }

  approved = run.start.inventory else return []
  called = Set.of(run.calls.map(call => call.tool))
  missing = Set.of(run.start.missing_tools)
  approved.approvals.keys().filter(name => not called.has(name) and not missing.has(name)).sorted()
}

fn section(title: Str, lines: [Text]) -> Text {
  if lines.is_empty() { "{title}\n  (none)\n" } else { "{title}\n  {lines.join("\n  ")}\n" }
}

fn command_line(words: [Text]) -> Text { words.map(word => quote(word)).join(" ") }

fn summary(run: Run) -> Text {
  outcome = match run.end?.ending {
    some(:exited(code)) => "exited with {code}"
    some(:killed(signal)) => "killed by signal {signal}"
    none => "unknown"
  }

  """
    Script:       {command_line(run.start.command)}
    Started:      {run.start.at}
    Search path:  {quote(run.start.search_path)}
    Inventory:    {run.start.inventory.map(held => quote(held.folder)) else "(none)"}
    Mode:         {run.start.mode.name}
    Outcome:      {outcome}

    """
}

fn tree(run: Run) -> List<Text> {
  var lines: List<Text> = [command_line(run.start.command)], rails = List<Text>()
  for row in call_tree.rows(run.calls) {
    call = run.calls[row.call]
    rails.truncate(row.depth)
    branch = if row.is_last_child { "└─ " } else { "├─ " }
    lines.push(
      "{rails.join("")}{branch}{command_line([call.tool] + call.arguments)}{remarks(run, call)}"
    )
    rails.push(if row.is_last_child { "   " } else { "│  " })
  }

  lines
}

// These are written as a shell's comments, which no quoted argument can imitate.
fn remarks(run: Run, call: Call) -> Text {
  var text = ""
  if is_finding(run, call) {
    text.add("  # {if call.is_allowed { "" } else { "REFUSED: " }}{call.verdict.label}")
  }

  if run.launch_failures.get(call.id) is some(reason) {
    text.add("  # didn't start: {quote(reason)}")
  }

  text
}

// A tool that moved or changed during the run has a line for each of its states.
fn tools(run: Run) -> List<Text> {
  var counts = Map<List<Text>, Int>()
  for call in run.calls {
    digest = call.sha256.map(hex => "sha256:{quote(hex.first_bytes(12))}") else "-"
    var cells: List<Text> = [quote(call.tool), quote(call.path else "-"), digest]
    if run.start.inventory is not none { cells.push(call.verdict.label) }
    counts.increment(cells)
  }

  rows = counts.map((cells, count) => cells + [count.with_noun("call", "calls")]).sorted()
  unicode.format_table(rows, []).lines().map(line => "{line}")
}

// What is known to be missing from this run's log.
fn gaps(run: Run) -> List<Text> {
  var found = run.start.missing_tools.map(tool => {
    "! {quote(tool)} is approved but wasn't on the search path when the run began, so its calls are unseen."
  })

  found += run.damaged_lines.map(
    line => "! Line {line} of the log is damaged, and may have been a call."
  )
  end = run.end
    else return found + ["! The log has no end. The run is still going, or it was cut off."]

  if end.has_lost_records {
    found.push(
      "! A call couldn't be recorded, or the stand-ins were removed or changed, so calls may be unseen."
    )
  }

  if end.left_running > 0 {
    found.push(
      "! The run ended with {end.left_running.with_noun("job", "jobs")} in the background, whose later calls are unseen."
    )
  }

  if run.start.mode == :recording {
    for tool in end.new_tools {
      found.push(
        "! {quote(tool)} appeared on the search path during the run, so its calls are unseen."
      )
    }
  }

  found
}

const blind_spots: List<Text> = [
  "Calls by absolute path, such as /usr/bin/sort, skip the search path. They go unseen: they",
  "aren't listed, checked or refused. The same goes for relative paths such as ./helper, the",
  "interpreter on a #! line, and the shell's built-in commands. Calls are also missed if the",
  "script sets its own PATH or becomes another user, or if it finds a tool in a folder that",
  "couldn't be listed at the start, such as a relative one after a cd. So an approval that looks",
  "unused may still be needed.",
  "Nor are calls seen if the script clears PATH, as env -i does, or uses command -p, or if their",
  "tool is both installed and removed during the run. A ~ in PATH is taken literally, though bash",
  "expands it. A call that's killed before it's recorded leaves no trace, and doesn't run.",
]
