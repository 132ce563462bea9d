// Arranges a run's calls under their callers.
import ./call_log { Call, CallId, ProcessId }

// `call` is a position in the list of calls. Those that the script made itself have a depth of 0.
pub data Row { call: Size, depth: Size, is_last_child: Bool }

// Returns a row for each call, with each followed by those that it made, in the log's order.
pub fn rows(calls: [Call]) -> List<Row> {
  var top = List<Size>(), children = List.filled(calls.size, List<Size>())
  for at, caller in callers(calls) {
    if caller is some(parent) { children[parent].push(at) } else { top.push(at) }
  }

  var pending = List<Row>(), done = List<Row>()
  push_siblings(edit pending, top, 0)
  while pending.pop() is some(row) {
    done.push(row)
    push_siblings(edit pending, children[row.call], row.depth + 1)
  }

  done
}

fn push_siblings(edit pending: List<Row>, siblings: [Size], depth: Size) {
  for at, call in reverse siblings {
    pending.push(Row { call, depth, is_last_child: at == siblings.size - 1 })
  }
}

// Returns the position of each call's caller, or none for the script.
//
// The id that a call inherited is exact, even for a job whose parent has exited. If its environment
// was cleared, the caller is the latest call in the nearest process above it.
fn callers(calls: [Call]) -> List<Size?> {
  var by_id = Map<CallId, Size>(), by_process = Map<ProcessId, Size>(), found = List<Size?>()
  for at, call in calls {
    lineage = call.origin.lineage
    found.push(match call.origin.caller {
      some(id) if id == call_log.script_id => none
      some(id) if by_id.has(id) => by_id.get(id)
      else => lineage.filter_map(process => by_process.get(process)).first()
    })

    by_id[call.id] = at
    if lineage.first() is some(own) { by_process[own] = at }
  }

  found
}
