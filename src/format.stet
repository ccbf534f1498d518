// The transcriber's page size, numbering style, size of volume and way of embossing.
import ./braille { Cell }
import ./numbering { Numbering, reads_as }

// A line needs room for an indent, some text and a page number.
pub type Width = Int where 10 <= it <= 65_535

// A page needs its top line, and one for text.
pub type Height = Int where 2 <= it <= 65_535

pub type FirstPage = Int where 1 <= it <= 1_000_000_000

pub type VolumePages = Int where it >= 1

// Where a page is. Both count from 0, and a book that isn't divided is one volume.
pub data Place { volume: Size, page: Size }

Place is Ordered

pub data Format {
  width: Width = 40,
  height: Height = 25,
  numbering: Numbering = :upper,
  first_page: FirstPage = 1,
  volume_pages: VolumePages? = none,
  two_sided: Bool = false,
}

// A page's plain number, where `page` counts from 0 in its volume.
pub fn Format.number(self, page: Size) -> List<Cell> {
  claim @numbering == :roman or reads_as(result, @first_page + page, @numbering)

  @numbering.numeral(@first_page + page)
}

// The number that finds a page from any volume.
pub fn Format.full_number(self, place: Place) -> List<Cell> {
  claim is_full_number(result, place.volume + 1, @number(place.page), @numbering)

  style: Numbering = if @numbering == :roman { :upper } else { @numbering }
  var cells: List<Cell> = ['V']
  cells.append(style.numeral(place.volume + 1))
  cells.push('P')
  cells + @number(place.page)
}

// V, the volume's number, P and the page's. A volume is never numbered in roman numerals.
spec fn is_full_number(cells: [Cell], volume: Int, page: [Cell], numbering: Numbering) -> Bool {
  at = cells.size - page.size - 1
  at >= 1
    and cells[0] == 'V'
    and reads_as(cells[1..at], volume, numbering)
    and cells[at] == 'P'
    and cells[at + 1..] == page
}

// The number at the top of a page.
pub fn Format.top_number(self, place: Place, has_volumes: Bool) -> List<Cell> {
  claim result
    == if has_volumes and place.page == 0 { @full_number(place) } else { @number(place.page) }

  if has_volumes and place.page == 0 { @full_number(place) } else { @number(place.page) }
}

// The rest of a line is kept for an indent, a cell of text and a blank.
pub fn Format.longest_number(self) -> u16 { u16(@width - 6) }
