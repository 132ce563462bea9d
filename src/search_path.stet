// Finds tools on a search path, which is the text of a PATH variable, the way a shell does.
import io
import system { any_path }
import unix { FileInfo }

pub data NotFound { name: Text }

pub NotFound is Shown {
  fn text(self) -> LogLine { "{@name} isn't on the search path" }
}

// The search path that this program was started with, or the C library's if there's none.
pub fn current() -> Text {
  claim any Env.get(name) returned value {
    name == "PATH" and result == "{value else "/bin:/usr/bin"}"
  }

  "{Env.get("PATH") else "/bin:/usr/bin"}"
}

// An empty entry stands for the working folder.
fn folders(search_path: Str) -> List<Text> {
  claim result.size == search_path.parts(':').size
  claim every at, entry in search_path.parts(':') {
    result[at] == if entry.is_empty() { ".".bytes } else { entry }
  }

  search_path.split(':').map(entry => if entry.is_empty() { "." } else { "{entry}" })
}

// The files that a call of `name` could mean, in the order that they're tried.
pub fn candidates(search_path: Str, name: Str) -> List<Text> {
  claim result.size == search_path.parts(':').size
  claim every at, entry in search_path.parts(':') { result[at] == shell_file(entry, name) }

  folders(search_path).map(folder => file_in(folder, name))
}

fn file_in(folder: Str, name: Str) -> Text { "{folder.trim_suffix("/")}/{name}" }

// The file that a shell tries for one entry of the search path.
spec fn shell_file(entry: [u8], name: [u8]) -> [u8] {
  if entry.is_empty() {
    "./".bytes + name
  } else if entry.last() == '/' {
    entry + name
  } else {
    entry + "/".bytes + name
  }
}

// Whether that file was tried, with this answer to whether it can be run.
spec fn was_tried(entry: [u8], name: [u8], can_run: Bool) -> Bool {
  any is_runnable(file) returned answer { file == shell_file(entry, name) and answer == can_run }
}

// As in a shell, a file that can't be examined is passed over, whatever the reason.
pub fn is_runnable(file: Str) -> Bool {
  claim result
    == ((any io.stat(path) returned found {
      identical(path, any_path(file)) and found?.kind == :file
    })
      and any FileInfo.check_access(path, access) returned :done {
        identical(path, any_path(file)) and access == :execute
      })

  path = any_path(file)
  stat = io.stat(path) catch _ { return false }
  stat?.kind == :file and FileInfo.check_access(path, :execute) is :done
}

// Returns the file that a call of `name` runs. Links aren't resolved, since a tool may look at the
// path that it was started by.
pub fn find(search_path: Str, name: Str) -> Text? {
  // The choice is from the first entry, in the search path's own order, whose file can be run.
  claim if result is some(chosen) {
    entries = search_path.parts(':')
    not name.has('/') and any at, entry in entries {
      chosen == shell_file(entry, name)
        and was_tried(entry, name, true)
        and every earlier in 0..at { was_tried(entries[earlier], name, false) }
    }
  }

  claim if result is none and not name.has('/') {
    every entry in search_path.parts(':') { was_tried(entry, name, false) }
  }

  if name.has('/') { return none }  // A shell never searches for such a name.
  first_runnable(candidates(search_path, name))
}

fn first_runnable(files: [Text]) -> Text? {
  // A file is chosen only if it can be run, and all that come before it can't.
  claim if result is some(chosen) {
    is_runnable(chosen) returned true and any at in 0..files.size {
      files[at] == chosen and every earlier in 0..at { is_runnable(files[earlier]) returned false }
    }
  }

  claim if result is none {
    every at in 0..files.size { is_runnable(files[at]) returned false }
  }

  for file in files {
    if is_runnable(file) { return file }
  }

  none
}

// Returns the name of every tool on the search path.
pub fn tool_names(search_path: Str) -> Set<Text> {
  // A name is only given if a shell would find it too.
  claim if succeeds {
    every name in result {
      any entry in search_path.parts(':') { was_tried(entry, name, true) }
    }
  }

  // Every entry is listed, and each name there is given unless it can't be run.
  claim if succeeds {
    every folder in folders(search_path) { is_covered(folder, result) }
  }

  var names = Set<Text>()
  for at, folder in folders(search_path) {
    invariant every done in folders(search_path)[..at] { is_covered(done, names) }

    spec earlier = names
    listed = names_in(folder)
    for index, name in listed {
      invariant every known in earlier { names.has(known) }
      invariant every done in listed[..index] { names.has(done) or was_tried(folder, done, false) }

      if not names.has(name) and is_runnable(file_in(folder, name)) { names.add(name) }
    }
  }

  names
}

spec fn is_covered(folder: Str, names: Set<Text>) -> Bool {
  any names_in(opened) returned listed {
    opened == folder and every name in listed { names.has(name) or was_tried(folder, name, false) }
  }
}

// Search paths often list folders that are gone, or that belong to another user.
fn names_in(folder: Str) -> List<Text> {
  io.list_names(any_path(folder)) catch e {
    if e.reason is not :missing | :not_folder | :denied | :invalid { fail e }
    []
  }
}
