test "a list with comments, as a Windows editor saves it" {
  expect parse(
    "\u{feff}# page left top width height name\r\n\r\n 3 0 20\t30 40  Buyer's  initials\r\n"
  ) == [SignatureBox { page: 3, area: Rect.sized(0, 20, 30, 40), name: "Buyer's initials" }]
}

test "a line that isn't a box is refused by its number" {
  line = each(
    "1 2 3 4 5",
    "1 2 3 4 Buyer too",
    "0 2 3 4 5 Buyer",
    "1 -2 3 4 5 Buyer",
    "1 2 3 0 5 Buyer",
    "1 2 3 4 9223372036854775807 Buyer",
  )

  expect parse("1 2 3 4 5 Seller\n{line}") fails BadLine { number: 2 }
}
