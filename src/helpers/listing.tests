// The tests' own reader of a model. It splits at blanks, and uses none of the program's code.

pub data Row { heading: Text, words: List<Text> }
pub data Listing { rows: List<Row> }

pub fn Listing.of(model: [u8]) -> Listing {
  var rows = List<Row>(), heading = ""
  for line in model.utf8_lossy().lines() {
    if line.starts_with("[") {
      heading = line
    } else if not line.is_blank() {
      rows.push(Row { heading, words: line.words().map(word => "{word}") })
    }
  }

  Listing { rows }
}

// Returns the words of each row in these sections, which are named without their brackets.
pub fn Listing.under(self, sections: [Str]) -> List<List<Text>> {
  headings = sections.map(section => "[{section}]")
  @rows.filter(row => headings.has(row.heading)).map(row => row.words)
}

pub fn whole(text: Str) -> Int { text.to_int() else panic("{text} isn't a whole number") }
pub fn real(text: Str) -> F64 { text.to_float() else panic("{text} isn't a number") }

pub fn thousandths(text: Str) -> Int {
  (units, fraction) = text.trim_suffix("e-3").cut('.')
  if text.ends_with("e-3") {
    whole(units)
  } else {
    whole("{units}{(fraction else "").pad_end(3, '0')}")
  }
}
