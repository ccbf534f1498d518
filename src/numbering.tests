import ./helpers { read_number }

test "each style has its own digits" {
  expect Numbering.upper.numeral(1907) == "#AIJG".bytes
  expect Numbering.lower.numeral(1907) == "#1907".bytes
  expect Numbering.roman.numeral(1907) == ";MCMVII".bytes
}

test "a roman numeral can be shorter than the one before" {
  expect Numbering.roman.numeral(8) == ";VIII".bytes and Numbering.roman.numeral(9) == ";IX".bytes
}

test "every number reads back as itself" {
  numbering = each(Numbering.all)
  for number in 1..=5000 {
    expect read_number(numbering.numeral(number).map(cell => u8(cell))) == number
  }
}
