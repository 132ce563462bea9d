// A run's temporary folder: the stand-ins, and a file that tells them about the run.
//
// The stand-ins are hard links to a copy of this program. So the kernel tells each one its tool's
// name and its run's folder. With symbolic links, they would have to trust argv[0] and the
// environment, and a caller can change both.
import file_details
import io
import json { Json }
import system { any_path }
import unix { Process }
import ./contents
import ./inventory { Inventory }
import ./policy { Mode }
import ./search_path

pub data Session is Json {
  search_path: Text,  // the original one, without the stand-ins
  mode: Mode,
  inventory: Inventory?,
  log: Text,  // absolute, since the script may change its folder
  log_heading: Text,
  wrapper_pid: Int,
}

pub data StandIn { tool: Text, path: Text }

pub data UnusableFolder { path: Text }

pub UnusableFolder is Shown {
  fn text(self) -> LogLine {
    "the stand-ins can't be run from {@path}, so set TMPDIR to another folder"
  }
}

const links_name = "whichtools-stand-ins"

// A stand-in that can't record its call removes this empty file, which works even on a full disk.
const all_recorded_name = "all-recorded"

// Fills the empty `folder`, and returns the entry to put on the script's search path.
pub fn Session.install(self, folder: Path, tools: Set<Text>) -> Text {
  // What's saved for the stand-ins means these very settings to any reader.
  claim if succeeds {
    any io.save(path, saved, _) returned _ {
      identical(path, settings_path(folder)) and json.spells(saved, self)
    }
  }

  // The entry's folder gets a link for each of the tools, and for nothing else.
  claim if succeeds {
    every tool in tools {
      any file_details.make_hard_link(_, link) returned _ {
        identical(link, link_path(result, tool))
      }
    }
  }

  claim if succeeds {
    every file_details.make_hard_link(_, link) returned _ {
      any tool in tools { identical(link, link_path(result, tool)) }
    }
  }

  io.save(settings_path(folder), json.encode(self), durable: false)
  io.save("{folder}/{all_recorded_name}", "", durable: false)
  entry: Text = "{io.real_path(folder)}/{links_name}"
  if entry.has(':') { fail UnusableFolder { path: entry } }
  io.make_folders(any_path(entry), durable: false)

  program: Path = "{folder}/program"
  copy_this_program(program)

  // On a noexec mount, a shell would silently pass over every stand-in.
  if not search_path.is_runnable(program.display()) { fail UnusableFolder { path: entry } }

  for tool in tools {
    link = link_path(entry, tool)
    file_details.make_hard_link(program, link) catch io.Error { reason: :invalid, .. } {
      // The copy has all the links that its file system allows.
      copy_this_program(program)
      file_details.make_hard_link(program, link)
    }
  }

  entry
}

fn link_path(entry: Str, tool: Str) -> Path { "{any_path(entry)}/{tool}" }

// The copy is read-only, since a script that wrote to one stand-in would overwrite them all.
fn copy_this_program(to: Path) {
  io.remove(to, durable: false)
  io.copy_file(any_path(own_path()), to, durable: false)
  file_details.chmod(to, 0o500)
}

fn own_path() -> Text {
  match Process.program_path() {
    :ok(path) => path
    :failed(reason) => fail io.error("/proc/self/exe", reason)
  }
}

// Returns the stand-in that this process is, or none if it was started as the program itself.
pub fn own_stand_in() -> StandIn? { stand_in_at(own_path()) }

fn stand_in_at(path: Str) -> StandIn? {
  (folder, tool) = path.cut_last('/')
  if folder.ends_with("/{links_name}") { StandIn { tool: try tool, path } } else { none }
}

expect stand_in_at("/t/whichtools-stand-ins/sort")?.tool == "sort"
expect stand_in_at("/usr/bin/whichtools") is none

// The search path of a script that's under whichtools leads to stand-ins. This returns the tool
// that running `found` would reach in the end, or none if there isn't one.
pub fn tool_behind(found: Text?) -> Text? {
  claim if succeeds and result is some(tool) { stand_in_of(tool) returned none }
  claim if succeeds and stand_in_of never returned some(_) { result == found }
  claim if succeeds and found is none { result is none }

  var file: Text = try found, passed = Set<Text>()
  while stand_in_of(file) is some(link) {
    if passed.has(link.path) { return none }
    passed.add(link.path)
    file = try search_path.find(link.load_session().search_path, link.tool)
  }

  file
}

// Returns the stand-in that `file` is or links to. A file can be runnable and yet have no real
// path, as when a folder above the working one is private.
pub fn stand_in_of(file: Str) -> StandIn? {
  path: Text = io.real_path(any_path(file)) catch _ { file }
  stand_in_at(path)
}

pub fn StandIn.load_session(self) -> Session {
  // If the file has what `install` saved, these are the settings that it was given.
  claim if succeeds {
    any io.read(path, _) returned saved {
      identical(path, settings_path(@folder())) and every settings: Session {
        if json.spells(saved, settings) { result == settings }
      }
    }
  }

  json.decode<Session>(io.read(settings_path(@folder())))
}

fn settings_path(folder: Path) -> Path { "{folder}/session.json" }

pub fn StandIn.mark_lost_record(self) {
  io.remove("{@folder()}/{all_recorded_name}", durable: false)
}

fn StandIn.folder(self) -> Path { any_path(@path.trim_suffix("/{links_name}/{@tool}")) }

// The state of the stand-ins and of their folder at one moment.
pub type Seal { versions: List<contents.Version?> }

pub fn seal(folder: Path) -> Seal {
  links: Path = "{folder}/{links_name}"
  var versions = io.list_names(links).map(tool => contents.version("{links}/{tool}"))
  versions.push(contents.version(links))
  Seal { versions }
}

// A script can reach its stand-ins, as by `command -v`. If they aren't just as they were when they
// were `installed`, or can't be looked at, calls may have passed them by.
pub fn has_lost_records(folder: Path, installed: Seal) -> Bool {
  claim if succeeds and not result { seal returned installed and io.exists returned true }

  current = seal(folder) catch _ { return true }
  current != installed or not io.exists("{folder}/{all_recorded_name}")
}
