// The ten digits of a phone, split into those with a fixed meaning and those that menus may use.
import ./prompt { Prompt }

pub type Digit = Int where 0 <= it <= 9

// Writes the digits that a caller presses, as in "4-3".
pub fn keys_text(digits: [Digit]) -> Text { digits.map(digit => "{digit}").join("-") }

// A digit that does the same in every menu, such as 0 for an agent.
pub data Reserved { digit: Digit, prompt: Prompt }

// A menu's first choice gets the first free digit, and so on.
pub type Keypad { pub readonly reserved: List<Reserved>, pub readonly free: List<Digit> }
  // With fewer, no amount of nesting could reach two reasons.
  claim @free.size >= 2
  // No two choices in a menu share a digit.
  claim every i in 0..@free.size {
    every j in 0..i { @free[i] != @free[j] }
  }
  // No choice is ever given a reserved digit.
  claim every each in @reserved { not @free.has(each.digit) }
  // A reserved digit has one meaning.
  claim every digit: Digit { meanings_of(@reserved, digit) <= 1 }
  // Every other digit is free, so the reserved ones alone decide which key a choice gets.
  claim @free == free_digits(@reserved)

pub spec fn meanings_of(reserved: [Reserved], digit: Int) -> Int {
  reserved.count(each => each.digit == digit)
}

pub spec fn free_digits(reserved: [Reserved]) -> [Digit] {
  spoken_order.filter(digit => meanings_of(reserved, digit) == 0)
}

pub type KeypadError = reserved_twice(Digit) | too_few_free

KeypadError is Shown {
  fn text(self) -> Text {
    match self {
      :reserved_twice(digit) => "digit {digit} is reserved twice"
      :too_few_free => "at least two digits have to stay free"
    }
  }
}

const spoken_order: [Digit; 10] = [1, 2, 3, 4, 5, 6, 7, 8, 9, 0]

pub fn Keypad.new(reserved: [Reserved]) -> Keypad {
  claim if succeeds { result.reserved == reserved }
  claim if fails :too_few_free { free_digits(reserved).size < 2 }
  claim if fails :reserved_twice(digit) { meanings_of(reserved, digit) > 1 }

  var free = List<Digit>()
  for at, digit in spoken_order {
    invariant free == spoken_order[..at].filter(each => meanings_of(reserved, each) == 0)
    invariant every each in spoken_order[..at] { meanings_of(reserved, each) <= 1 }

    meanings = reserved.count(each => each.digit == digit)
    if meanings > 1 { fail KeypadError.reserved_twice(digit) }
    if meanings == 0 { free.push(digit) }
  }

  if free.size < 2 { fail KeypadError.too_few_free }
  Keypad { reserved, free }
}
