test "cells are read in either code" {
  expect cell_of('A') == 'A' and cell_of('a') == 'A' and cell_of('⠁') == 'A'
  expect cell_of('⠼') == '#' and cell_of('⠿') == '=' and cell_of('⠳') == '\\'
}

test "nothing else is a cell with dots" {
  expect cell_of(each(' ', '\u{2800}', '⡀', '\t', '{', '}', '|', '~', '`', 'é')) is none
}

test "each of the 63 cells has a pattern of its own" (cell: Cell) {
  expect to_unicode([cell]).char_list().map(pattern => cell_of(pattern)) == [some(cell)]
}

test "the patterns are the standard ones" {
  expect to_unicode("ABCDEFGHIJKLMNOPQRSTUVWXYZ") == "⠁⠃⠉⠙⠑⠋⠛⠓⠊⠚⠅⠇⠍⠝⠕⠏⠟⠗⠎⠞⠥⠧⠺⠭⠽⠵"
  expect to_unicode("1234567890 ") == "⠂⠆⠒⠲⠢⠖⠶⠦⠔⠴\u{2800}"
  expect to_unicode(`!"#$%&'()*+,-./:;<=>?@[\]^_`) == "⠮⠐⠼⠫⠩⠯⠄⠷⠾⠡⠬⠠⠤⠨⠌⠱⠰⠣⠿⠜⠹⠈⠪⠳⠻⠘⠸"
}
