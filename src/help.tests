// Returns the column of the space before these words, in their line of help.
fn column_of(words: Str) -> Int {
  text().lines().filter_map(line => line.find_bytes(" {words}")).first()
    else panic("they're missing")
}

test "what fill does begins in the same column as the others" {
  expect column_of("hands over whole bins") == column_of(each("the whole machine", "leads through"))
}
