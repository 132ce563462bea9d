// Shows a name or an argument as one shell word. A script chooses these, so they mustn't be able
// to start a line of a report or to control the auditor's terminal.
import codec
import shlex
import system

pub fn quote(word: Str) -> Text {
  bytes = system.raw_name_bytes(word)
  if bytes != word.bytes or word.chars.any(c => c.is_unsafe_to_print()) {
    return "$'{codec.escape_bytes(bytes)}'"
  }

  shlex.quote(word)
}

expect quote("sort") == "sort"
expect quote("") == "''"
expect quote("two words") == "'two words'"
expect quote("it's\n\t") == `$'it\'s\n\t'`
expect quote("\u{1b}[2J") == `$'\x1b[2J'`
expect quote(system.decode_file_name([0xff])) == `$'\xff'`

test "no word can break a line or send a control code" (bytes: List<u8>) {
  expect not quote(system.decode_file_name(bytes)).chars.any(c => c.is_unsafe_to_print())
}
