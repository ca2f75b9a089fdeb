// The syntax of an EPANET .inp file: sections of lines, each with fields and perhaps a comment.
import ./encoding { Charset }

// The sections that can name a node or a link, and those known not to.
pub type Section =
  | junctions
  | reservoirs
  | tanks
  | pipes
  | pumps
  | valves
  | demands
  | emitters
  | leakage
  | status
  | controls
  | rules
  | quality
  | sources
  | reactions
  | mixing
  | energy
  | tags
  | coordinates
  | vertices
  | labels
  | backdrop
  | title
  | patterns
  | curves
  | times
  | report
  | options
  | end      // [END], and whatever follows it
  | unknown  // any other heading, and whatever comes before the first

pub data Line {
  number: Int,
  section: Section,
  is_heading: Bool,
  text: Str,          // the whole line, without its ending
  fields: List<Str>,  // without quotes, and empty for a heading
  comment: Str,       // what follows the first semicolon, trimmed
}

// A mistake in the model.
pub data Invalid { line: Int, message: Text }

const blanks = ascii_set_where(byte => byte.is_space())

pub fn split_lines(text: Str) -> List<Line> {
  var lines = List<Line>(), section = Section.unknown
  for index, line in text.lines() {
    // A stray CR belongs to the line's ending, even after a quote that isn't closed.
    (content, comment) = line.trim_end_chars("\r").cut(';')
    fields = split_fields(content)
    is_heading = section != :end and content.trim_start().starts_with("[")
    if is_heading { section = section_named(fields[0]) }
    lines.push(Line {
      number: index + 1,
      section,
      is_heading,
      text: line,
      fields: if is_heading { [] } else { fields },
      comment: (comment else "").trim(),
    })
  }

  lines
}

// A file that was appended may bring its own byte-order mark, which would hide its first heading.
pub fn refuse_stray_marks(text: Str, lines: [Line], charset: Charset) {
  message = "a byte-order mark may only begin the file"

  // Decoding took the file's own mark. A second one is in the text, but `Str.lines` drops it.
  if text.starts_with(charset.mark) { fail Invalid { line: 1, message } }
  for line in lines {
    if line.section != :end and line.text.trim_start().starts_with(charset.mark) {
      fail line.invalid(message)
    }
  }
}

// A name may be cut short, as in [DEMAND]. No two begin with the same four letters.
fn section_named(heading: Str) -> Section {
  name = heading.trim_prefix("[").cut(']').0.lower_ascii()
  Section.all.first_where(section => {
    section.name == name or (name.size >= 4 and section.name.starts_with(name))
  }) else :unknown
}

// Splits at blanks, except between double quotes.
fn split_fields(content: Str) -> List<Str> {
  var fields = List<Str>(), rest = content.trim_start()
  while not rest.is_empty() {
    if rest.strip_prefix("\"") is some(quoted) {
      (field, after) = quoted.cut('"')
      fields.push(field)
      rest = (after else "").trim_start()
    } else {
      end = rest.find_in(blanks) else rest.size
      fields.push(rest[..end])
      rest = rest[end..].trim_start()
    }
  }

  fields
}

// Nodes, then links, and then the sections in which a reduced model may name them anew.
table rank(section: Section) -> Int? {
  :junctions or :reservoirs or :tanks => 0
  :pipes or :pumps or :valves         => 1
  :demands or :vertices or :labels    => 2
  _                                   => none
}

// EPANET only lets a line name a node or a link that's defined above it, and a reduction can make a
// line name one from anywhere in the model. Sections that are already in order aren't moved.
pub fn put_definitions_first(edit lines: List<Line>) {
  if lines.filter_map(line => rank(line.section)).is_sorted() { return }
  first = lines.find_where(line => rank(line.section) is not none) else panic("two are unsorted")
  lines[first..].sort_by_int(line => rank(line.section) else 2)
}

pub fn Line.invalid(self, take message: Text) -> Invalid { Invalid { line: @number, message } }

// Returns a field that has to be there. `what` names it in the failure.
pub fn Line.field(self, at: Int, what: Str) -> Str {
  from self

  @fields.get(at) else fail @invalid("the {what} is missing")
}

pub fn Line.float(self, at: Int, what: Str) -> F64 {
  field = @field(at, what)
  field.to_float() else fail @invalid("the {what} isn't a number: {field}")
}

// Like EPANET, this ignores case, and accepts any word that begins with the keyword.
pub fn Line.has_keyword(self, at: Int, keyword: Str) -> Bool {
  @fields.get(at) is some(field) and field.upper_ascii().starts_with(keyword)
}

pub fn Line.has_any_keyword(self, at: Int, keywords: [Str]) -> Bool {
  keywords.any(keyword => @has_keyword(at, keyword))
}

// This ignores case too, but the field has to be the whole word.
pub fn Line.has_any_word(self, at: Int, words: [Str]) -> Bool {
  @fields.get(at) is some(field) and words.any(word => field.equals_no_case_ascii(word))
}

// Lays out a line that `split_lines` reads back as these fields and this comment.
pub fn format_line(fields: [Text], comment: Str = "") -> Text {
  var line = ""
  for field in fields {
    is_bad_start = line.is_empty()
      and (field.starts_with("[") or Charset.all.any(charset => field.starts_with(charset.mark)))
    needs_quotes = is_bad_start or field.is_empty() or field.find_in(blanks) is not none
    cell = if needs_quotes { "\"{field}\"" } else { field }
    line.add(" {cell.pad_end(15)}")
  }

  if comment.is_empty() { line.trim_end() } else { "{line} ;{comment}" }
}
