// Writes page numbers in braille.
import ./braille { Cell }

// A number is its style's sign, followed by some of its digits.
pub table Numbering | sign: Cell | digits: Str {
  upper             | '#'        | "JABCDEFGHI"
  lower             | '#'        | "0123456789"
  roman             | ';'        | "IVXLCDM"
}

const roman_parts: List<(Int, Text)> = [
  (1000, "M"),
  (900, "CM"),
  (500, "D"),
  (400, "CD"),
  (100, "C"),
  (90, "XC"),
  (50, "L"),
  (40, "XL"),
  (10, "X"),
  (9, "IX"),
  (5, "V"),
  (4, "IV"),
  (1, "I"),
]

pub fn Numbering.numeral(self, number: Int) -> List<Cell> {
  require number >= 1

  var cells: List<Cell> = [@sign]
  match self {
    :upper | :lower => for digit in "{number}".bytes { cells.push(Cell(@digits[digit - '0'])) }
    :roman => {
      var left = number
      for (value, letters) in roman_parts {
        for letter in letters.repeat(left / value).bytes { cells.push(Cell(letter)) }
        left %= value
      }
    }
  }

  cells
}
