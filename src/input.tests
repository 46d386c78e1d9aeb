type Ending = lf | cr_lf | cr

// How a line is written. It may have no words.
data Line { numbers: List<u8>, has_tabs: Bool, has_comment: Bool, ending: Ending }

fn written(line: Line) -> Text {
  words = line.numbers.map(number => "{number}").join(if line.has_tabs { "\t" } else { " " })
  comment = if line.has_comment { "# 1 2 3" } else { "" }
  ending = match line.ending {
    :lf => "\n"
    :cr_lf => "\r\n"
    :cr => "\r"
  }

  // The space keeps an empty line's LF apart from a CR before it.
  " {words}{comment}{ending}"
}

test "each line's words are read, with its number, however it's written" (lines: List<Line>) {
  var expected = List<(Int, List<Int>)>(), found = List<(Int, List<Int>)>()
  for index, line in lines {
    if not line.numbers.is_empty() { expected.push((index + 1, line.numbers.map(n => Int(n)))) }
  }

  each_line(lines.map(line => written(line)).join(""), (line_number, words) => {
    found.push((line_number, words.map(word => whole_number(word, "a word", line_number))))
  })

  expect found == expected
}
