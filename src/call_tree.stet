// Arranges a run's calls under their callers.
import ./call_log { Call, CallId, ProcessId }

// `call` is a position in the list of calls. Those that the script made itself have a depth of 0.
pub data Row { call: Size, depth: Size, is_last_child: Bool }

// Returns a row for each call, with each followed by those that it made, in the log's order.
pub fn rows(calls: [Call]) -> List<Row> {
  claim every row in result { row.call < calls.size }
  claim every call in 0..calls.size { times_shown(result, call) == 1 }
  claim every at, row in result { is_under(result[..at], row, callers(calls)[row.call]) }

  parents = callers(calls)
  var top = List<Size>(), children = List.filled(calls.size, List<Size>())
  for at, caller in parents {
    invariant has_calls_of(top, none, parents[..at])
    invariant every parent, made in children { has_calls_of(made, parent, parents[..at]) }

    if caller is some(parent) { children[parent].push(at) } else { top.push(at) }
  }

  var pending = List<Row>(), done = List<Row>()
  push_siblings(edit pending, top, 0)
  while pending.pop() is some(row) {
    invariant every shown in done { shown.call < calls.size }
    invariant every next in pending { next.call < calls.size }
    invariant every call, caller in parents {
      times_shown(done, call) + times_shown(pending, call)
        == if caller is some(parent) { times_shown(done, parent) } else { 1 }
    }

    invariant every at, shown in done { is_under(done[..at], shown, parents[shown.call]) }
    invariant every next in pending { is_under(done, next, parents[next.call]) }
    invariant every at, next in pending {
      every earlier in 0..at { pending[earlier].depth <= next.depth }
    }

    done.push(row)
    push_siblings(edit pending, children[row.call], row.depth + 1)
  }

  prove every call in 0..calls.size { times_shown(done, call) == 1 } by {
    shown_once(done, parents, call)
  }

  done
}

spec fn times_shown(shown: [Row], call: Int) -> Int { shown.count(row => row.call == call) }

// The nearest of the rows above that's indented less is the caller's, and by just one level.
spec fn is_under(above: [Row], row: Row, caller: Size?) -> Bool {
  parent = caller else return row.depth == 0
  any at, found in above {
    found.call == parent
      and found.depth + 1 == row.depth
      and every between in at + 1..above.size { above[between].depth >= row.depth }
  }
}

spec fn has_calls_of(made: [Size], caller: Int?, parents: [Size?]) -> Bool {
  (every call in made { call < parents.size and parents[call] == caller })
    and every call, parent in parents {
      made.count_of(call) == if parent == caller { 1 } else { 0 }
    }
}

// A call that's shown as often as its caller is shown once, since its callers lead to the script.
proof fn shown_once(shown: [Row], parents: [Size?], call: Int) {
  require 0 <= call < parents.size
  require every at, caller in parents {
    if caller is some(parent) {
      parent < at and times_shown(shown, at) == times_shown(shown, parent)
    } else {
      times_shown(shown, at) == 1
    }
  }

  claim times_shown(shown, call) == 1
  decreases call

  if parents[call] is some(parent) { shown_once(shown, parents, parent) }
}

fn push_siblings(edit pending: List<Row>, siblings: [Size], depth: Size) {
  claim pending.size == (old pending).size + siblings.size
  claim pending[..(old pending).size] == old pending
  claim every at in (old pending).size..pending.size {
    pending[at].depth == depth and siblings.has(pending[at].call)
  }

  claim every call: Size {
    times_shown(pending, call) == times_shown(old pending, call) + siblings.count_of(call)
  }

  for at, call in reverse siblings {
    pending.push(Row { call, depth, is_last_child: at == siblings.size - 1 })
  }
}

// Returns the position of each call's caller, or none for the script.
//
// The id that a call inherited is exact, even for a job whose parent has exited. If its environment
// was cleared, the caller is the latest call in the nearest process above it.
fn callers(calls: [Call]) -> List<Size?> {
  claim result.size == calls.size
  claim every at, caller in result { is_caller_of(calls, at, caller) }

  var by_id = Map<CallId, Size>(), by_process = Map<ProcessId, Size>(), found = List<Size?>()
  for at, call in calls {
    invariant every id, known in by_id { known < at and calls[known].id == id }
    invariant every earlier in 0..at { by_id.has(calls[earlier].id) }
    invariant every _, known in by_process { known < at }

    lineage = call.origin.lineage
    found.push(match call.origin.caller {
      some(id) if id == call_log.script_id => none
      some(id) if by_id.has(id) => by_id.get(id)
      else => lineage.filter_map(process => by_process.get(process)).first()
    })

    by_id[call.id] = at
    if lineage.first() is some(own) { by_process[own] = at }
  }

  found
}

// A caller comes earlier in the log. A call that inherited the script's id, or that of an earlier
// call, has just that caller.
spec fn is_caller_of(calls: [Call], at: Int, caller: Size?) -> Bool {
  0 <= at < calls.size and match caller {
    some(parent) => parent < at
      and calls[at].origin.caller != call_log.script_id
      and (calls[at].origin.caller == calls[parent].id or not names_earlier_call(calls, at))
    none => calls[at].origin.caller == call_log.script_id or not names_earlier_call(calls, at)
  }
}

spec fn names_earlier_call(calls: [Call], at: Int) -> Bool {
  0 <= at < calls.size and any earlier in 0..at { calls[at].origin.caller == calls[earlier].id }
}
