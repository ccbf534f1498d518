test "the number goes before the last dot of the file's name, or at its end" {
  expect file_name("gull.brf", 0) == "gull-1.brf"
  expect file_name("../gull.2nd.brf", 11) == "../gull.2nd-12.brf"
  expect file_name("new.books/gull", 1) == "new.books/gull-2"
  expect file_name("/.brf", 0) == "/-1.brf"
  expect file_name("gull.", 0) == "gull-1."
}

test "a folder has no file name to number" {
  expect file_name(each("books/", ".", "books/.."), 0) is none
}
