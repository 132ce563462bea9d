// The `approve` and `check` commands.
import ./inspection
import ./quoting { quote }
import ./inventory { Approvals }
import ./search_path

// Approves all of the named tools as they are now, or none of them.
pub fn approve(folder: Path, names: [Text]) {
  var approvals = Approvals()
  for name in names {
    path = search_path.find(search_path.current(), name) else fail search_path.NotFound { name }
    approvals[name] = inventory.save_copy(folder, path)
  }

  inventory.add(folder, approvals)
}

// Prints how each approved tool stands today, and returns whether all are as they were approved.
pub fn check(folder: Path) -> Bool {
  approved = inventory.load(folder)
  var all_match = true
  for name in approved.approvals.keys().sorted() {
    path = search_path.find(search_path.current(), name)
    verdict = inspection.inspect(approved, name, path).verdict
    Console.print("{quote(name)}: {verdict.label}")
    if verdict != :approved { all_match = false }
  }

  all_match
}
