// The transcriber's page size and numbering style.
import ./numbering { Numbering }

// A line needs room for an indent, some text and a page number.
pub type Width = Int where 10 <= it <= 65_535

// A page needs its top line, and one for text.
pub type Height = Int where 2 <= it <= 65_535

pub type FirstPage = Int where 1 <= it <= 1_000_000_000

pub data Format {
  width: Width = 40,
  height: Height = 25,
  numbering: Numbering = :upper,
  first_page: FirstPage = 1,
}
