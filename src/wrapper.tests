import file_details
import system { FakeDisk }

with Fs, Disk, FileInfo, FileControl = FakeDisk.new()

fn install(name: Str) {
  io.make_folders("bin")
  io.save("bin/{name}", "")
  file_details.chmod("bin/{name}", 0o755)
}

test "the search decides for an approved tool, even if the listing is incomplete or stale" {
  install("sort")
  expect survey("bin", Set.of(["total", "wc"]), ["total", "sort", "cut"])
    == Tools { present: Set.of(["sort", "wc"]), missing: ["cut", "total"] }
}

test "an approval that was edited to have no file's name is missing" {
  install("total")
  name: Text = each("./total", "../bin/total", "", ".", "..")
  expect survey("bin", Set(), [name]) == Tools { present: Set(), missing: [name] }
}
