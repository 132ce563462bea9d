// The `approve` command.
import ./inventory { Approvals }
import ./search_path

// Approves all of the named tools as they are now, or none of them.
pub fn approve(folder: Path, names: [Text]) {
  var approvals = Approvals()
  for name in names {
    path = search_path.find(search_path.current(), name) else fail search_path.NotFound { name }
    approvals[name] = inventory.save_copy(folder, path)
  }

  inventory.add(folder, approvals)
}
