// What the input files have in common: lines of words, with comments after a #.

pub data BadLine { line_number: Int, reason: Text }

// Calls `handle` with the number and the words of each line that has any.
pub fn each_line<E>(text: Str, handle: fn(Int, [Str]) fails E) {
  // `lines` splits at LF and CR LF. A CR by itself ends a line too, or a comment would run on.
  lines = text.trim_prefix("\u{feff}").lines().flat_map(line => line.split_in("\r"))
  for index, line in lines {
    (content, _) = line.cut('#')
    words = content.words().list()
    if not words.is_empty() { handle(index + 1, words) }
  }
}

// Reads a number that's 0 or more. `name` says what it stands for, in case it's wrong.
pub fn whole_number(word: Str, name: Str, line_number: Int) -> Int {
  claim if succeeds { result >= 0 }

  if word.to_u64() is some(digits) and Int.of(digits) is some(number) { return number }
  fail BadLine {
    line_number,
    reason: "{name} has to be a whole number from 0 to {Int.max_value()}",
  }
}
