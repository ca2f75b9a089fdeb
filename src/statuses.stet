// Reads the lines of [STATUS].
import ./encoding { Charset }
import ./inp { Line }
import ./network { Network }

// The links that have to stay for a line's sake.
pub data Held { link: Size? = none, range: Range? = none }

pub type Range = numbers(low: Int, high: Int) | names(first: Str, last: Str, charset: Charset)

// The line gives a link and its status, or the first and last of a range of links and their status.
pub fn held_by(line: Line, network: Network, charset: Charset) -> Held {
  from line

  if line.fields.size < 3 {
    link = network.link_in(line, 0)
    return if line.has_keyword(1, "OPEN") { Held {} } else { Held { link } }
  }

  range = range_between(line.fields[0], line.fields[1], charset)
  if not line.has_any_word(1, ["OPEN", "CLOSED", "ACTIVE"]) { return Held { range } }

  // A status here only ends a range if it's a link's name. So that link stays, or the reduced model
  // would be refused.
  last = network.link_by_id.get(line.fields[1])
    else fail line.invalid("only a comment may follow the status {line.fields[1]}")
  Held { link: last, range }
}

// EPANET compares names by the numbers that they begin with if both bounds have one, and otherwise
// as text.
fn range_between(first: Str, last: Str, charset: Charset) -> Range {
  if leading_number(first) is some(low) and leading_number(last) is some(high) {
    :numbers(low, high)
  } else {
    :names(first, last, charset)
  }
}

pub fn Range.has(self, id: Str) -> Bool {
  match self {
    :numbers(low, high) => leading_number(id) is some(number) and low <= number <= high
    :names(first, last, charset) => charset.is_in_order(first, id) and charset.is_in_order(id, last)
  }
}

const digits = ascii_set("0123456789")

fn leading_number(id: Str) -> Int? {
  number = try id[..id.skip(0, digits)].to_int()
  if number > 0 { number } else { none }
}
