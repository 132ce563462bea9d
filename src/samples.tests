// Records for other tests to start from.
import ./call_log { Call, Origin, Start }

pub fn start() -> Start {
  Start {
    at: Moment.epoch(),
    command: ["./report.sh"],
    search_path: "/bin",
    mode: :recording,
    inventory: none,
  }
}

// An approved call, whose id is its tool's name.
pub fn call(tool: Str, caller: Str? = call_log.script_id) -> Call {
  Call {
    id: tool,
    at: Moment.epoch(),
    tool,
    arguments: [],
    path: "/bin/{tool}",
    sha256: "digest-of-{tool}",
    verdict: :approved,
    is_allowed: true,
    origin: Origin { caller, parent_program: "sh", lineage: [] },
  }
}
