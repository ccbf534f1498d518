const page_13 = Place { volume: 1, page: 12 }

test "a full number has the volume and the page" {
  expect Format {}.full_number(page_13) == "V#BP#AC".bytes
  expect Format { numbering: :lower }.full_number(page_13) == "V#2P#13".bytes
  expect Format { numbering: :roman }.full_number(page_13) == "V#BP;XIII".bytes
}

test "--first-page numbers the pages, and not the volumes" {
  expect Format { first_page: 9 }.full_number(Place { volume: 9, page: 0 }) == "V#AJP#I".bytes
}

test "only the first page of one of several volumes has its full number at the top" {
  first = Place { volume: 0, page: 0 }
  expect Format {}.top_number(first, true) == "V#AP#A".bytes
  expect Format {}.top_number(first, false) == "#A".bytes
  expect Format {}.top_number(page_13, true) == "#AC".bytes
}
