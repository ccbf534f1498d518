// The transcriber's page size and numbering style.
import ./braille { Cell }
import ./numbering { Numbering, reads_as }

// A line needs room for an indent, some text and a page number.
pub type Width = Int where 10 <= it <= 65_535

// A page needs its top line, and one for text.
pub type Height = Int where 2 <= it <= 65_535

pub type FirstPage = Int where 1 <= it <= 1_000_000_000

pub data Format {
  width: Width = 40,
  height: Height = 25,
  numbering: Numbering = :upper,
  first_page: FirstPage = 1,
}

// The number that's printed on a page, where `page` counts from 0.
pub fn Format.number(self, page: Size) -> List<Cell> {
  claim @numbering == :roman or reads_as(result, @first_page + page, @numbering)

  @numbering.numeral(@first_page + page)
}

// The rest of a line is kept for an indent, a cell of text and a blank.
pub fn Format.longest_number(self) -> u16 { u16(@width - 6) }
