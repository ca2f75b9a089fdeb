import ./model { Model }

// What junction a's own line could show, given these lines of [DEMANDS].
fn inlined_from(lines: Str) -> Text {
  model = Model.parse("[JUNCTIONS]\nb 0 7 other\na\n[DEMANDS]\n{lines}")
  match at_nodes(model.demands.entries, 2)[1] {
    :zero => "zero"
    :single(pattern, amount) => "{model.demands.format(amount)}|{pattern}"
    :mixed => "mixed"
  }
}

test "one pattern's demands are added up exactly, whatever their categories" {
  expect inlined_from("a 0.1 day ;flats\na 0.2 day ;shop") == "0.3|day"
  expect inlined_from("a -2 ;borehole\na 0.5") == "-1.5|"
}

test "a pattern whose total is 0 doesn't count" {
  nothing = each("", "a 0 night", "a 1 night ;shop\na -1 night ;borehole")
  expect inlined_from(nothing) == "zero"
  expect inlined_from("{nothing}\na 2 day") == "2|day"
  expect inlined_from("a 2 day\n{nothing}") == "2|day"
}

test "different patterns are never added up" {
  others = each("a 2 night", "a -1 night", "a 2", "a 2 DAY", "a 2 night\na 3 noon")
  expect inlined_from("a 1 day\n{others}") == "mixed"
}
