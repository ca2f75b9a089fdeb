test "a line is split into fields and a comment" {
  lines = split_lines("[Pipes] ;all of them\r\n P1\t J1  \"Main Road\" ; laid 1974; relined \r\n")
  expect lines[0].is_heading and lines[0].fields.is_empty()
  expect lines[1].section == :pipes and lines[1].number == 2
  expect lines[1].fields == ["P1", "J1", "Main Road"]
  expect lines[1].comment == "laid 1974; relined"
}

test "a stray CR at the end of a line isn't part of its last field" {
  text = "a \"b c" + each("\r", "\r\r\n")
  expect split_lines(text)[0].fields == ["a", "b c"]
}

test "each line belongs to the heading above it, and nothing after [END] counts" {
  lines = split_lines("note\n[TANKS]\nT\n[METERS]\nM\n[END]\n[PIPES]\nP")
  expect lines.map(line => line.section)
    == [:unknown, :tanks, :tanks, :unknown, :unknown, :end, :end, :end]
}

test "a heading may be cut short, but not to less than four letters, and can't go on" {
  expect split_lines("[Pipe]\n[PIP]\n[PIPES_OLD]\n[]").map(line => line.section)
    == [:pipes, :unknown, :unknown, :unknown]
}

test "a missing field or a bad number is reported with its line" {
  lines = split_lines("\nP1 1,5")
  expect lines[1].field(2, "length") fails Invalid { line: 2, message: "the length is missing" }
  expect lines[1].float(1, "length") fails Invalid {
    line: 2,
    message: "the length isn't a number: 1,5",
  }
}

test "a formatted line reads back" {
  fields: List<Text> = [
    each("J1", "Main Road", "[1]", "", "a\"b", "a-very-long-junction-name"),
    "2",
  ]
  comment = each("", "erf 12; flat 3")
  text = format_line(fields, comment)
  lines = split_lines(text)
  expect lines[0].fields.join("|") == fields.join("|") and lines[0].comment == comment
}
