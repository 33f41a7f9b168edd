// What a host says about a boxed set. A form shows the message that follows each `where`.
import unicode
import ./money { Price }

pub type Title = Text
  where not it.is_blank() and it.char_count() <= 60, "Enter a title of up to 60 characters."

pub type Note = Text where it.char_count() <= 300, "Keep the note to 300 characters."

pub type FigureName = Text
  where not it.is_blank() and it.char_count() <= 30, "Enter a name of up to 30 characters."

pub type Count = Int where 1 <= it <= 999, "Enter a number from 1 to 999."

// The color that a figure is drawn in while it has no photo.
pub type Color =
  | pink
  | yellow
  | mint
  | blue
  | purple
  | orange
  | green
  | red
  | cream
  | brown
  | gray
  | black

pub data Figure { key id: Int, name: FigureName, price: Price, color: Color }

pub const min_figures = 2
pub const max_figures = 24

pub type Lineup = List<Figure>
  where min_figures <= it.size <= max_figures, "A set has from 2 to 24 characters."

// `stock` counts every sealed set, including those that have been confirmed. `limit` is how many
// waiting claims a viewer may have on one character.
pub data Details { title: Title, note: Note, stock: Count, limit: Count, figures: Lineup }

pub type Status = draft | open | paused | ended

// Returns a character that has the name or the id of an earlier one.
pub fn first_repeat(figures: [Figure]) -> Figure? {
  var names = Set<Text>(), ids = Set<Int>()
  for figure in figures {
    if not names.add(name_key(figure.name)) or not ids.add(figure.id) { return figure }
  }

  none
}

// This ignores width as well as case. NFKC on the whole name would also take "Fox²" for "Fox2".
fn name_key(name: Str) -> Text {
  var in_one_width = ""
  for c in name.chars {
    // These are the wide and narrow forms, and those of their twins that NFKC changes too.
    has_twin = Int(c) is 0x3000 | 0xff01..=0xffee | 0xaf | 0x3131..=0x3164
    if has_twin { in_one_width.add(unicode.nfkc("{c}")) } else { in_one_width.push_char(c) }
  }

  unicode.name_key(in_one_width)
}

pub type Pitch = Text
  where not it.is_blank() and it.char_count() <= 100, "Enter a message of up to 100 characters."

// With no `price`, the figure keeps its usual one.
pub data Promotion { figure_id: Int, pitch: Pitch, price: Price? }
