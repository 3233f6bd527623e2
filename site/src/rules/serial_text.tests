test "ranges read back as they were written" (ranges: List<SerialRange>) {
  expect read(write(ranges)) == ranges
}

test "ranges can be typed with hyphens, semicolons and spaces" {
  expect read(" 10 - 19;25, 30-").map(ranges => write(ranges)) == "10–19, 25, 30 onward"
}

test "a range may begin and end at one number" {
  expect read("7-7") == [SerialRange { first: 7, last: 7 }]
}

test "text that could mean something else is refused" {
  expect read(each("20-10", "-20", "1,000-1,499", "1.000", "10 20", "1-2-3", "10;", "all")) is none
}

test "a number after an endless range isn't taken for its end" {
  expect read("3000 onward 3050") is none
}

const words = ["1", "5", "-", "onward", ","]

// Every range that those words can spell.
const spellings: List<(Text, SerialRange)> = [
  ("1", SerialRange { first: 1, last: 1 }),
  ("5", SerialRange { first: 5, last: 5 }),
  ("1 - 1", SerialRange { first: 1, last: 1 }),
  ("1 - 5", SerialRange { first: 1, last: 5 }),
  ("5 - 5", SerialRange { first: 5, last: 5 }),
  ("1 -", SerialRange { first: 1, last: none }),
  ("5 -", SerialRange { first: 5, last: none }),
  ("1 onward", SerialRange { first: 1, last: none }),
  ("5 onward", SerialRange { first: 5, last: none }),
]

test "any text of up to four words is read just when it's a list of ranges" {
  var meanings = Map<Text, List<SerialRange>>()
  for (text, range) in spellings {
    meanings[text] = [range]
    for (more, other) in spellings { meanings["{text} , {more}"] = [range, other] }
  }

  var texts: List<Text> = [""]
  for _ in 0..4 {
    texts = texts.flat_map(text => words.map(word => "{text} {word}"))
    for text in texts {
      expect (text, read(text)) == (text, meanings.get(text.trim()))
    }
  }
}
