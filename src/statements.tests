fn line(text: Str) -> Statement { split(Source { name: "plan", text })[0] }

test "comments, blank lines, indents and a Windows editor's marks are skipped" {
  text = "\u{feff}bath acid\r\n\r\n# a note\r\n\t holds  nitric # strong\r\n"
  expect split(Source { name: "plan", text }).map(each => "{each.place} {each.words.join("|")}")
    == ["plan:1 bath|acid", "plan:4 holds|nitric"]
}

test "words are read from left to right" {
  var statement = line("dip acid 2 min at 08:00")
  expect not statement.accept("drain") and statement.accept("dip")
  expect statement.known_name("tank", Map.of_pairs([("acid", 3)])) == 3
  expect statement.measurement(:time) == 120
  expect statement.end() fails Problem {
    message: "plan:1: expected the end of the line, but found at",
  }

  statement.keyword("at")
  expect statement.clock() == 28_800
  statement.end()
  expect statement.word("a name") fails Problem {
    message: "plan:1: expected a name, but found the end of the line",
  }
}

test "several numbers can share a unit" {
  var several = line("1 2.5 L/min"), one = line("3 L/min"), no_unit = line("1 2 3")
  expect several.measurements(:flow) == [1_000_000, 2_500_000] and several.words_left() == 0
  expect one.measurements(:flow) == [3_000_000]
  expect no_unit.measurements(:flow) fails Problem {
    message: "plan:1: expected a flow: a number, a space, and L/min",
  }
}

// All that Unicode counts as the end of a line. Word and TextEdit put in the rarer ones.
table Ending      | text: Str {
  line_feed       | "\n"
  windows         | "\r\n"
  carriage_return | "\r"
  vertical_tab    | "\u{b}"
  form_feed       | "\u{c}"
  next_line       | "\u{85}"
  line_separator  | "\u{2028}"
  paragraph       | "\u{2029}"
}

data Typed { has_words: Bool, comment: Text?, ending: Ending }

test "each line's words are read, whatever is in its comment and however it ends" (
  lines: List<Typed>,
) {
  var text = "", expected = List<Text>()
  for index, typed in lines {
    text += if typed.has_words { "rack R{index}" } else { " " }
    if typed.comment is some(comment) {
      var on_one_line: Text = comment
      for ending in Ending.all { on_one_line = on_one_line.replace(ending.text, " ") }
      text += "#{on_one_line}"
    }

    text += typed.ending.text
    if typed.has_words { expected.push("plan:{index + 1} rack|R{index}") }
  }

  expect split(Source { name: "plan", text }).map(each => "{each.place} {each.words.join("|")}")
    == expected
}

test "an unseen mark doesn't part a CR from its LF, and other unseen characters are kept" {
  text = "a\r\u{200f}\nb\u{200c}c\u{200d}"
  expect split(Source { name: "plan", text }).map(each => "{each.place} {each.words.join("|")}")
    == ["plan:1 a", "plan:2 b\u{200c}c\u{200d}"]
}
