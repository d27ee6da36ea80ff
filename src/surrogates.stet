// A game in JavaScript can cut a name short inside an emoji, and write half a surrogate pair, as in
// "Sword \ud83d". A Text can't hold that, and json would read it as U+FFFD. So in memory a NUL and
// its four digits stand in for it. A real NUL is held in the same way, so that no two names meet.
import json

// Puts in the stand-ins. Any JSON whose strings may be saved in a player's file goes through this.
pub fn hide(source: [u8]) -> List<u8> {
  var hidden = List<u8>(), copied = 0, at = 0
  while at < source.size {
    if source[at] != '\\' {
      at += 1
    } else if unit_at(source, at) is some(0xd800..=0xdbff)
        and unit_at(source, at + 6) is some(0xdc00..=0xdfff) {
      at += 12
    } else {
      if unit_at(source, at) is some(0 | 0xd800..=0xdfff) {
        hidden.extend(source[copied..at])
        hidden.extend(`\u0000`)
        copied = at + 2
      }

      at += 2
    }
  }

  hidden.extend(source[copied..])
  hidden
}

// Reads an escape such as \u00e9.
fn unit_at(source: [u8], at: Int) -> Int? {
  escape = try source.slice(at, at + 6)
  (try escape.strip_prefix(`\u`)).parse_digits(16)
}

// Undoes `hide`, in JSON that's about to be saved. An escaped backslash begins no escape.
pub fn restore(written: Str) -> Text {
  written.split_text(`\\`).map(part => part.replace(`\u0000`, `\u`)).join(`\\`)
}

// Returns a name for a table, where half a pair can only be U+FFFD.
pub fn shown(name: Str) -> Text {
  json.unquote(restore(json.quote(name))) else panic("each NUL in a name is a stand-in's")
}
