// Asks Python's textwrap where to break a paragraph. proposer.py answers the port.

pub port Proposer {
  // Returns the lines with their indents. No word may be longer than the line that it would start.
  propose(text: Str, width: Int, first_indent: Int, runover_indent: Int) readonly -> List<Text>
}
