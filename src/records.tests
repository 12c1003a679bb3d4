import ./helpers { record }

test "a record reads back from its text" {
  text = each("room:general/ann", "user:ann_2/the-lobby", "room:general/*")
  expect "{record(text)}" == text
}

test "the two sides of a membership mirror each other" {
  expect record("room:general/ann").mirror() == record("user:ann/general")
  expect record("user:ann/general").mirror() == record("room:general/ann")
}

test "a mark has no other side, and is no name" {
  expect record("room:general/*").mirror() is none
  expect Name.of("*") is none and FileId.parse("room:*") is none
  expect Record.read("room:general/**") is none
}

test "a name that wouldn't be safe as a file's is refused" {
  expect FileId.parse(each("room:", "room:..", "room:a/b", "room:Ann", "hall:a", "ann")) is none
  expect Name.of("a".repeat(200)) is not none
  expect Name.of("a".repeat(201)) is none
}
