fn value_of(text: Str) -> F64 {
  Formula.parse(text)
    .resistance(Pipe { length: 100.0, diameter: 4.0, roughness: 2.0 }, narrowest: 1.0)
}

test "operators bind as they do on paper" {
  (text, value) = each(
    ("L - D - C", 94.0),
    ("l / d / c", 12.5),
    ("L + D * C", 108.0),
    (" ( L + D ) * C ", 208.0),
    ("-D^2", -16.0),
    ("L * D^-1", 25.0),
    ("C^3^2", 512.0),
    ("sqrt(D) + log10(L) + ln(1)", 4.0),
    ("2.5e-1 * 1E+2 - .5", 24.5),
  )
  expect value_of(text) == value
}

test "a mistake is reported with its column" {
  (text, column) =
    each(("", 1), ("L *", 4), ("L / Q", 5), ("L D", 3), ("(L", 3), ("1.2.3", 1), ("ln L", 4))
  expect Formula.parse(text) fails scan.ParseError(e) and e.column == column
}

test "any text is parsed or refused" (text: Text, depth: u16) {
  _ = value_of("(".repeat(depth) + text) catch scan.ParseError(_) { 0.0 }
}
