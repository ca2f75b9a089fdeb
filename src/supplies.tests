import ./model { Model }

fn is_marked(demand: Str, sections: Str) -> Bool {
  Model.parse("[JUNCTIONS]\nBore 5 {demand}\n{sections}").network.nodes[0].refuses_demand
}

test "only a multiplier that's a negative number makes a supply" {
  for multipliers in ["-1", "1 x -.5", "1\nday 1\nm -2", "-1e-999", "-1e999"] {
    expect is_marked("2 m", "[PATTERNS]\nm {multipliers}")
  }

  for multipliers in [
    "", "0 1e-3", "-0 -0.0e5", "- -x -1,5 -inf", "1 ;-1", "1\nM -1", "1\n[CURVES]\nm -1",
  ] {
    expect not is_marked("2 m", "[PATTERNS]\nm {multipliers}")
  }

  expect not is_marked("2 -1", "[PATTERNS]\n-1 1") and not is_marked("2 undefined", "")
}

test "a demand that's 0, or that [DEMANDS] replaces, makes no supply" {
  expect not is_marked("2 m", "[PATTERNS]\nm -1\n[DEMANDS]\nBore " + each("0 m", "1 day"))
  expect is_marked("", "[PATTERNS]\nm -1\n[DEMANDS]\nBore 9 day\nBore 1 m")
}

test "the default pattern is the one that the options last name, or else 1" {
  (options, default) = each(
    ("", "1"),
    ("Pattern", "1"),
    ("[TIMES]\nPattern m", "1"),
    ("Pattern 1\npatt m", "m"),
    ("Pattern m\nPattern", "m"),
    ("Pattern m\nPattern undefined", "undefined"),
  )
  negative = each("1", "m")
  expect is_marked("2", "[PATTERNS]\n{negative} -1\n[OPTIONS]\n{options}") == (negative == default)
}
