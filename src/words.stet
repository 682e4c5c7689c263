// How names and amounts are written for the analyst.
import printf
import shlex
import system

pub fn size(bytes: Int) -> Text { printf.format_size(bytes, :binary) }

pub fn exact_size(bytes: Int) -> Text { "{size(bytes)} ({bytes.with_noun("byte")})" }

// Writes a name so that it's safe to print, and so that bash reads it back as that very name. Two
// names never look alike just because of a byte that can't be shown.
pub fn name(text: Str) -> Text {
  if not text.char_list().any(c => c.is_unsafe_to_print()) { return shlex.quote(text) }

  var quoted = "$'"
  for byte in system.raw_name_bytes(text) {
    is_plain = byte is ' '..='~' and byte is not '\'' | '\\'
    quoted.add(if is_plain { "{Char(byte)}" } else { "\\x{byte.hex(2)}" })
  }

  quoted + "'"
}

// Makes a line of a list safe to print. It adds no quotes, since the line `old run` would then look
// just like the run that it fails to name.
pub fn line(text: Str) -> Text {
  var shown = ""
  for c in text.chars {
    if c.is_unsafe_to_print() {
      for byte in system.raw_name_bytes("{c}") { shown.add("\\x{byte.hex(2)}") }
    } else {
      shown.push_char(c)
    }
  }

  shown
}

expect name("2026-drift_a") == "2026-drift_a"
expect name("old run") == "'old run'"
expect name("it's\n") == `$'it\x27s\x0a'`
expect name(system.decode_file_name(['a', 0xff])) == `$'a\xff'`
expect line("'é b'") == "'é b'"
expect line(system.decode_file_name([0x1b, '[', 0xff, 0xe2, 0x80, 0xae])) == `\x1b[\xff\xe2\x80\xae`
