// The approved inventory is a folder. Its approvals.json lists the tools, and copies/ has a saved
// copy of each under its digest. Copies are never removed, so old logs can still be traced to them.
import codec
import io
import json { Json }
import system { any_path }
import ./contents { Digest }

// `path` is where the tool was when it was approved.
pub data Approval { path: Text, sha256: Digest, approved_at: Moment }

pub Approval is Json { is_saved = true }

// The approvals, by the name of their tool.
pub type Approvals = Map<Text, Approval>

// An inventory as it stood when it was loaded. `folder` is absolute.
pub data Inventory is Json { folder: Text, approvals: Approvals }

pub data NotApproved { name: Text }

pub NotApproved is Shown {
  fn text(self) -> LogLine { "{@name} isn't in the inventory" }
}

pub fn load(folder: Path) -> Inventory {
  Inventory { approvals: decode(io.read(list_path(folder))), folder: io.real_path(folder) }
}

pub fn Inventory.path_of_copy(self, digest: Digest) -> Path { copy_path(any_path(@folder), digest) }

// Saves a copy of the tool at `path`, and returns an approval of it to pass to `add`. A tool may
// hold a secret, so the copy gets its permissions.
pub fn save_copy(folder: Path, path: Str) -> Approval {
  tool = io.open(any_path(path))
  digest = contents.digest(tool)
  io.make_folders("{folder}/copies")
  draft: Path = "{folder}/copies/draft-{codec.hex(Random.bytes(12))}"
  {
    io.copy_file(any_path(path), draft)
    if contents.digest(io.open(draft)) != digest { fail tool.error(:changed) }
    io.rename(draft, copy_path(folder, digest))
  } catch e {
    io.remove(draft)
    fail e
  }

  Approval { path, sha256: digest, approved_at: Clock.now() }
}

// A tool that's approved again with the same contents keeps the date of its first approval.
pub fn add(folder: Path, added: Approvals) {
  io.make_folders(folder)
  update(
    folder,
    approvals => for name, approval in added {
      if approvals.get(name)?.sha256 != approval.sha256 { approvals[name] = approval }
    },
  )
}

pub fn revoke(folder: Path, names: [Text]) {
  update(folder, approvals => {
    for name in names {
      if not approvals.has(name) { fail NotApproved { name } }
    }

    approvals.retain((name, _) => not names.has(name))
  })
}

fn copy_path(folder: Path, digest: Digest) -> Path { "{folder}/copies/{digest}" }

fn list_path(folder: Path) -> Path { "{folder}/approvals.json" }

pub data Damaged { cause: json.Error }

pub Damaged is Shown {
  fn text(self) -> LogLine { "the inventory's approvals.json is damaged: {@cause}" }
}

fn decode(saved: [u8]) -> Approvals {
  json.decode<Approvals>(saved) catch cause { fail Damaged { cause } }
}

fn update<E>(folder: Path, change: pure fn(edit Approvals) fails E) {
  io.update(list_path(folder), saved => {
    var approvals = if saved is some(bytes) { decode(bytes) } else { Approvals() }
    change(edit approvals)
    concat([json.pretty(json.encode(approvals)), "\n"])
  })
}
