# Notes

## Open questions
- **Is a blank a cell of her text?** Here it is, inside a line of the source: two blanks between
  words stay two. But the end of a line stands in for the blanks at which it breaks, and blanks at
  either end of a source line are taken for the file's own layout.
- **Should a divided word get a hyphen?** Here it doesn't, since a reader couldn't tell that cell
  from one of hers. The note names each place, so that she can divide the word herself.
- **Reserve room, or stop?** The spec allows either when the layout flips. Room is reserved unless
  she asks the program to stop.

## Rules that must always hold
1. No cell of my text is lost, doubled or reordered, even in a word longer than the line.
2. Every reference and every entry in the contents gives the number of the page that it points to.
3. No line is wider than my page, and no page has more lines than I said.
4. A running head names the chapter that its page belongs to.
5. The program never goes round forever. It settles the book, or stops and names the references.
6. If anything is wrong, even in what Python proposes, I get no pages instead of wrong ones.
