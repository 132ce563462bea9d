import file_details
import system { FakeDisk }

with Fs, Disk, FileInfo, FileControl = FakeDisk.new()

fn install(folder: Path, name: Str, mode: Int) {
  io.make_folders(folder)
  io.save("{folder}/{name}", "")
  file_details.chmod("{folder}/{name}", mode)
}

expect candidates("/a:b/::/", "x") == ["/a/x", "b/x", "./x", "/x"]
expect candidates("", "x") == ["./x"]

type Occupant = nothing | tool | plain_file | folder | broken_link

test "the first file that can be run is chosen" {
  occupants = [each(Occupant.all), each(Occupant.all), each(Occupant.all)]
  for at, occupant in occupants {
    folder = any_path("bin{at}")
    match occupant {
      :nothing => {}
      :tool => install(folder, "sort", 0o755)
      :plain_file => install(folder, "sort", 0o644)
      :folder => io.make_folders("{folder}/sort")
      :broken_link => {
        io.make_folders(folder)
        file_details.make_symlink("nowhere", "{folder}/sort")
      }
    }
  }

  expect find("bin0:bin1:bin2", "sort") == occupants.find(:tool).map(at => "bin{at}/sort")
  expect tool_names("bin0:bin1:bin2").has("sort") == occupants.has(:tool)
}

test "each tool is named once, and entries that aren't folders are passed over" {
  install("a", "sort", 0o755)
  install("b", "sort", 0o755)
  install("b", "cut", 0o755)
  expect tool_names("gone:a/sort:a:b:a").keys() == ["sort", "cut"]
}
