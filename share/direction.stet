// Keeps what a viewer has typed from reordering the text around it. A browser lays a line out by
// Unicode's bidirectional algorithm, in which a right-to-left letter takes the digits and the
// punctuation beside it along, and an invisible control can reverse all that follows.

// For a sentence that's passed as text. This keeps its own direction, and markup has `Typed`.
pub fn isolated(typed: Str) -> Text { "\u{2068}{plain(typed)}\u{2069}" }

// Takes out what could break out of an isolate or a <bdi>: the controls, and a paragraph's end.
pub fn plain(typed: Str) -> Text {
  var kept = ""
  for c in typed.chars {
    match Int(c) {
      0x61c | 0x200e | 0x200f | 0x202a..=0x202e | 0x2066..=0x2069 => {}
      0x0a | 0x0d | 0x1c..=0x1e | 0x85 | 0x2029 => kept.push(' ')
      else => kept.push_char(c)
    }
  }

  kept
}

expect plain("e\u{2069}\u{202e}v\u{2029}1") == "ev 1"

// Persian spelling and emoji need the joiners.
expect plain("علی\u{200c}رضا 👩\u{200d}🎤") == "علی\u{200c}رضا 👩\u{200d}🎤"
