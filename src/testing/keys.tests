// What a terminal sends for keys that aren't letters.
pub const up = "\x1b[A"
pub const down = "\x1b[B"
pub const home = "\x1b[H"
pub const end_key = "\x1b[F"
pub const escape = "\x1b"
pub const clear_field = "\x15"
