// What callers hear, and how long it takes. All times are whole tenths of a second, so every total
// is exact.
import unicode

// From a tenth of a second to a day.
pub type Length = Int where 1 <= it <= 864_000

// The length is that of the whole spoken line, including its "press 1".
pub data Prompt { words: Text, length: Length }

// Returns the whole line, as the voice artist says it.
pub fn Prompt.spoken_with(self, digit: Int) -> Text { "{@words}, press {digit}." }

// Writes a time exactly, as in "1,234.5".
pub fn seconds(tenths: i128) -> Text {
  sign = if tenths < 0 { "-" } else { "" }
  whole = tenths.abs() / 10
  "{sign}{whole.text().with_commas()}.{tenths.abs() % 10}"
}

expect seconds(0) == "0.0" and seconds(12_345) == "1,234.5" and seconds(-5) == "-0.5"

type Seconds = Decimal(1)

pub const length_rule = "seconds must be from 0.1 to 86400, with one decimal place at most"

pub fn parse_length(text: Str) -> Length? { Length.of((try Seconds.read(text.trim())).units) }

// Puts names and words on one line, with single spaces.
pub fn tidied(text: Str) -> Text { unicode.words(text).join(" ") }

pub fn default_words(name: Str) -> Text { "For {name}" }

expect parse_length("3.5") == 35
  and parse_length(" 4.50 ") == 45
  and parse_length("86400") == 864_000

expect parse_length(each("0", "-1", "3.55", "86400.1", "", "3 s")) is none
