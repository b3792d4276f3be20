// What a terminal sends for keys that aren't letters.
pub const up = "\x1b[A"
pub const down = "\x1b[B"
pub const home = "\x1b[H"
pub const end_key = "\x1b[F"
pub const escape = "\x1b"
pub const clear_field = "\x15"

// Goes down from the first row to this one, and changes its prompt.
pub fn edit_keys(row: Size, words: Str, seconds: Str) -> Text {
  "{down.repeat(row)}e{clear_field}{words}\t{clear_field}{seconds}\r"
}
