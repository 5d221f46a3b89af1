// Returns the column of the space before these words, in their line of help.
fn column_of(words: Str) -> Int {
  text().lines().filter_map(line => line.find_bytes(" {words}")).first()
    else panic("they're missing")
}

test "what fill does begins in the same column as the others" {
  expect column_of("hands over whole bins") == column_of(each("the whole machine", "leads through"))
}

test "every command's description begins in one column, in help and in its advice" {
  entry = entries[each(0..entries.size)]
  line = "  {entry.usage}".pad_end(column_of(entries[0].purpose)) + " {entry.purpose}"
  expect column_of(entry.purpose) == column_of(entries[0].purpose)
  expect text().lines().has(line)
  expect advice(entry.usage.words().first()).lines().has(line)
}
