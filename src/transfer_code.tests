test "a code is 8 to 64 ASCII characters" {
  size = each(0..=65)
  expect (TransferCode.read("x".repeat(size)) is not none) == (8 <= size <= 64)
  expect TransferCode.read("sésame-ouvre-toi") is none
}

test "every character of a code counts, and so does its case" {
  (code, at) = ("x".repeat(64), each(0..64))
  for guess in [code[..at] + "y" + code[at + 1..], code[..at] + "X" + code[at + 1..], code[..at]] {
    expect TransferCode.read(guess) != TransferCode.read(code)
  }
}
