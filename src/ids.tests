import ./samples { ids_of }

test "ids of any length are kept as they are" (others: List<Text>) {
  texts = others + ["", "1234567", "12345678", "123456789", "\u{0}\u{10ffff}"]
  ids = ids_of(texts)
  for row, text in texts {
    expect ids.at(row) == text and ids.select([0, u32(row)]).at(1) == text
  }
}
