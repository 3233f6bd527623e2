test "ranges read back as they were written" (ranges: List<SerialRange>) {
  expect read(write(ranges)) == ranges
}

test "ranges can be typed with hyphens, semicolons and spaces" {
  expect read(" 10 - 19;25, 30-").map(ranges => write(ranges)) == "10–19, 25, 30 onward"
}

test "a range may begin and end at one number" {
  expect read("7-7") == [SerialRange { first: 7, last: 7 }]
}

test "text that could mean something else is refused" {
  expect read(each("20-10", "-20", "1,000-1,499", "1.000", "10 20", "1-2-3", "10;", "all")) is none
}

test "a number after an endless range isn't taken for its end" {
  expect read("3000 onward 3050") is none
}
