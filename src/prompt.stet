// What callers hear, and how long it takes. All times are whole tenths of a second, so every total
// is exact.

// From a tenth of a second to a day.
pub type Length = Int where 1 <= it <= 864_000

// The length is that of the whole spoken line, including its "press 1".
pub data Prompt { words: Text, length: Length }
