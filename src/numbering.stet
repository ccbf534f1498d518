// Writes page numbers in braille.
import ./braille { Cell }

// A number is its style's sign, followed by some of its digits.
pub table Numbering | sign: Cell | digits: Str {
  upper             | '#'        | "JABCDEFGHI"
  lower             | '#'        | "0123456789"
  roman             | ';'        | "IVXLCDM"
}

const roman_parts: List<(Int, Text)> = [
  (1000, "M"),
  (900, "CM"),
  (500, "D"),
  (400, "CD"),
  (100, "C"),
  (90, "XC"),
  (50, "L"),
  (40, "XL"),
  (10, "X"),
  (9, "IX"),
  (5, "V"),
  (4, "IV"),
  (1, "I"),
]

// A number sign and then each print digit, which is lowered or else one of the letters A to J.
pub spec fn reads_as(cells: [Cell], number: Int, numbering: Numbering) -> Bool {
  digits = signed_decimal(number)
  cells.size == 1 + digits.size and cells[0] == '#' and every at, digit in digits {
    cell = Int(cells[1 + at])
    if numbering == :lower {
      cell == digit
    } else if digit == '0' {
      cell == 'J'
    } else {
      cell - 'A' == digit - '1'
    }
  }
}

pub fn Numbering.numeral(self, number: Int) -> List<Cell> {
  require number >= 1
  claim self == :roman or reads_as(result, number, self)

  var cells: List<Cell> = [@sign]
  match self {
    :upper | :lower => for digit in "{number}".bytes { cells.push(Cell(@digits[digit - '0'])) }
    :roman => {
      var left = number
      for (value, letters) in roman_parts {
        for letter in letters.repeat(left / value).bytes { cells.push(Cell(letter)) }
        left %= value
      }
    }
  }

  cells
}
