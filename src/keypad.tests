fn reserving(digits: [Digit]) -> Keypad {
  Keypad.new(digits.map(digit => Reserved {
    digit,
    prompt: Prompt { words: "For help", length: 20 },
  }))
}

test "free digits are in the order of a phone's keys, with 0 last" {
  expect reserving([]).free == [1, 2, 3, 4, 5, 6, 7, 8, 9, 0]
  expect reserving([0, 2, 9]).free == [1, 3, 4, 5, 6, 7, 8]
}

test "a digit can't have two meanings" { expect reserving([0, 9, 0]) fails :reserved_twice(0) }

test "two digits have to stay free" {
  expect reserving([1, 2, 3, 4, 5, 6, 7, 8]).free == [9, 0]
  expect reserving([1, 2, 3, 4, 5, 6, 7, 8, 9]) fails :too_few_free
}
