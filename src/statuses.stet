// Reads the lines of [STATUS].
import ./encoding { Charset }
import ./inp { Line }
import ./network { Network }

// Returns the links that have to stay for a line's sake. It gives a link and its status, or the
// first and last of a range of links and their status.
pub fn links_to_keep(network: Network, line: Line, charset: Charset) -> List<Size> {
  if line.fields.size < 3 {
    link = network.link_in(line, 0)
    return if line.has_keyword(1, "OPEN") { [] } else { [link] }
  }

  // A status here only ends a range if it's a link's name. So that link stays, or the reduced model
  // would be refused.
  var links = List<Size>()
  if line.has_any_word(1, ["OPEN", "CLOSED", "ACTIVE"]) {
    last = network.link_by_id.get(line.fields[1])
      else fail line.invalid("only a comment may follow the status {line.fields[1]}")
    links.push(last)
  }

  for at, link in network.links {
    if is_in_range(link.id, line.fields[0], line.fields[1], charset) { links.push(at) }
  }

  links
}

// EPANET compares names by the numbers that they begin with if both bounds have one, and otherwise
// as text.
fn is_in_range(id: Str, first: Str, last: Str, charset: Charset) -> Bool {
  if leading_number(first) is some(low) and leading_number(last) is some(high) {
    leading_number(id) is some(number) and low <= number <= high
  } else {
    charset.is_in_order(first, id) and charset.is_in_order(id, last)
  }
}

const digits = ascii_set("0123456789")

fn leading_number(id: Str) -> Int? {
  number = try id[..id.skip(0, digits)].to_int()
  if number > 0 { number } else { none }
}
