// Shows what a member typed on a line that has other words. Without this, a right-to-left letter or
// a character that sets the direction could reorder those. Text that has a block to itself is safe.

pub view Typed(text: Str) { <bdi>{confined(text)}</bdi> }

// The same for a widget that takes only text. ASCII can't change the direction.
pub fn isolated(text: Str) -> Text {
  if text.bytes.all(byte => byte < 128) { return text }
  "\u{2068}{confined(text).replace("\n", " ")}\u{2069}"
}

// Leaves out what could end an isolate early, or keep it from ending. A browser carries a <bdi>
// over a line break, but not over the other characters that end a paragraph.
fn confined(text: Str) -> Text {
  var kept = ""
  for c in text.chars {
    match c {
      '\u{2066}'..='\u{2069}' => {}
      '\r' | '\u{1c}'..='\u{1e}' | '\u{85}' | '\u{2029}' => kept.push(' ')
      else => kept.push_char(c)
    }
  }

  kept
}
