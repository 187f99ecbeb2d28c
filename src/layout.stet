// Lays out lines and tables so that no name from a plan can garble them.
import unicode { Align }

// Unicode keeps these blocks for scripts that are written from right to left.
fn is_right_to_left_letter(each: Char) -> Bool {
  unicode.is_letter(each)
    and Int(each) is 0x590..=0x8ff | 0xfb1d..=0xfdff | 0xfe70..=0xfeff | 0x10800..=0x10fff
      | 0x1e800..=0x1efff
}

// format_table drops U+200E, so this stands in for it until the text is laid out. It has no width
// either, and no name has one, since a plan is read without its unseen marks.
const mark_stand_in = "\u{2060}"

// A right-to-left name goes between left-to-right marks, or a display would swap it with the names
// and numbers beside it. The result has to go through `safe_line` or `table_text`.
pub fn name_text(name: Str) -> Text {
  if not name.chars.any(each => is_right_to_left_letter(each)) { return name }
  "{mark_stand_in}{name}{mark_stand_in}"
}

fn laid_out(rows: [List<Text>], alignments: [Align]) -> Text {
  unicode.format_table(rows, alignments).replace(mark_stand_in, "\u{200e}")
}

// Prints the names in a line as a table does, with no escapes or marks that turn the text around.
pub fn safe_line(text: Text) -> Text { laid_out([[text]], []) }

pub type Column { title: Text, align: Align }

pub fn left(titles: [Text]) -> List<Column> { titles.map(title => Column { title, align: :left }) }

pub fn right(titles: [Text]) -> List<Column> {
  titles.map(title => Column { title, align: :right })
}

// Lines up rows under their titles, as in `table_text(left(["Bath"]) + right(["Add g"]), rows)`.
pub fn table_text(columns: [Column], take rows: List<List<Text>>) -> Text {
  rows.insert(0, columns.map(column => column.title))
  laid_out(rows, columns.map(column => column.align))
}
