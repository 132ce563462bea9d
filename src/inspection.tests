import system { FakeDisk }
import ./inventory { Approvals }

with Fs, Disk, FileInfo, FileControl = FakeDisk.new()

test "an approval covers one name and its contents, wherever they are, if they can be read" {
  for file in ["sort", "moved", "locked"] { Fs.files[file] = copy "sorts".bytes }
  Fs.denied = ["locked"]
  approvals: Approvals = Map.of_pairs([("sort", inventory.save_copy("ok", "sort"))])
  approved = Inventory { folder: "ok", approvals }

  expect inspect(approved, "sort", "moved").verdict == :approved
  expect inspect(approved, "rm", "sort").verdict == :unapproved
  expect inspect(none, "sort", "sort").verdict == :unapproved
  expect inspect(approved, "sort", "locked") == Inspection { sha256: none, verdict: :unreadable }
}
