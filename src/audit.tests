import ./encoding as encodings
import ./inp
import ./plan { Plan }
import ./reduction as reducing
import ./helpers/sketch

fn reduction_of(model: Model) -> Reduction {
  plan = Plan.find(model.network, 100.0)
  reducing.reduce(model.network, model.demands.entries, plan, model.formula)
}

// Audits a text that's meant to be the original once it has been reduced.
fn is_accepted(original_text: Str, written: Str, may_inline: Bool = false) -> Bool {
  original = Model.parse(original_text)
  is_faithful(
    written,
    encodings.decode(original_text).1,
    original,
    reduction_of(original),
    may_inline,
  )
}

// Audits a text that's meant to be R-a, a pump to b, and b-c, once c has been trimmed.
fn accepts(links: Str, demands: Str) -> Bool {
  is_accepted(
    sketch.model_text("R-a a>b b-c", "[DEMANDS]\nb 0.25 day\nc 0.75 day"),
    sketch.model_text(links, "[DEMANDS]\n{demands}"),
  )
}

test "the right text passes" { expect accepts("R-a a>b", "b 1 day") }

test "a wrong demand is caught" {
  wrong = each(
    "",
    "b 1",
    "a 1 day",
    "b 1.00000000000000000001 day",
    "b 1 day\nb 1 night",
    "b 0.1 day",
    "b 100 day",
    "b 1 day ;school",
  )
  expect not accepts("R-a a>b", wrong)
}

test "a placeholder that's lost is caught" {
  text = sketch.model_text("R-a", "[DEMANDS]\na 1 day")
  original = "{text}\na 0 " + each("fire", ";hydrant")
  expect is_accepted(original, original) and not is_accepted(original, text)
}

test "a wrong node or link is caught" {
  wrong = each("R-a a>b b-c", "R-a a-b", "R-a/75 a>b", "R-a b>a", "T-a a>b", "a>b")
  expect not accepts(wrong, "b 1 day")
}

test "a joined pipe with the wrong sizes, ends or status is caught" {
  original =
    sketch.model_text("", "[JUNCTIONS]\na\nb\nc\n[PIPES]\n1 a b 9 200 140\n2 b c 1 200 140")
  written = sketch.model_text("", "[JUNCTIONS]\na\nc\n[PIPES]\n1")
  expect is_accepted(original, "{written} a c 10 200 140")
  wrong = each("a c 9 200 140", "a c 10 201 140", "c a 10 200 140", "a c 10 200 140 0 CV")
  expect not is_accepted(original, "{written} {wrong}")
}

test "a pipe whose status has changed is caught" {
  (before, after) = (each("Open", "Closed", "CV"), each("Open", "Closed", "CV"))
  model = sketch.model_text("R-a", "[PIPES]\n1 a T 9 50 140 0")
  expect is_accepted("{model} {before}", "{model} {after}") == (before == after)
}

// The same for the other sections, where c and its pipe bc have been trimmed.
fn accepts_lines(before: Str, after: Str) -> Bool {
  is_accepted(sketch.model_text("R-a a>b b-c", before), sketch.model_text("R-a a>b", after))
}

test "a removed name that's left behind is caught" {
  line = each(
    "[COORDINATES]\nc 1 2",
    "[VERTICES]\nbc 1 2",
    "[TAGS]\nNODE c house",
    "[TAGS]\nLINK bc uPVC",
    "[QUALITY]\nc 0.1",
    "[REACTIONS]\nBulk bc -1",
    "[REACTIONS]\nWall bc -1",
    "[EMITTERS]\nc 0",
    "[LEAKAGE]\nbc 0 0",
  )
  expect accepts_lines(line, "") and not accepts_lines(line, line)
}

test "a label has to follow its junction" {
  label = `5 6 "Old mill"`
  ending = each("b", "c", "a", "")
  expect accepts_lines("[LABELS]\n{label} c", "[LABELS]\n{label} {ending}") == (ending == "b")
  expect not accepts_lines("[LABELS]\n{label} c bold", "[LABELS]\n{label} {ending}")
}

test "any other line that's lost, added or changed is caught" {
  line = each(
    "[CONTROLS]\nLINK ab OPEN AT TIME 1",
    "[RULES]\nIF NODE a HEAD > 1",
    "[STATUS]\nRa Closed",
    "[DEMANDS]\nMULTIPLY 1",
    "[PATTERNS]\nc 1",
    "[COORDINATES]\nb 1 2",
    "[VERTICES]\nRa 1 2",
    "[TAGS]\nLINK c stray",
    "[QUALITY]\nc z 0.1",
    "[REACTIONS]\nWall bc z -1",
    "[LABELS]\n5 6 c b",
    "[METERS]\nM7 a",
  )
  expect accepts_lines(line, line)
  expect not accepts_lines(line, "") and not accepts_lines("", line)
  expect not accepts_lines(line, "{line}0")
}

test "a junction whose elevation has changed is caught" {
  model = sketch.model_text("R-a", "[JUNCTIONS]\nb 12")
  expect is_accepted(model, model) and not is_accepted(model, "{model}0")
}

test "a line in the wrong section is caught" {
  expect not accepts_lines("[PATTERNS]\nday 1 2", "[CURVES]\nday 1 2")
}

// Audits junction b's own line, and any lines after it, where b had no elevation and these demands.
fn accepts_inlined(demands: Str, line: Str, may_inline: Bool = true) -> Bool {
  is_accepted("[JUNCTIONS]\nb\n[DEMANDS]\n{demands}", "[JUNCTIONS]\n{line}", may_inline)
}

test "a junction's own line may only stand for its demands if that was asked for" {
  (demands, line) = each(
    ("b 1 day ;shop\nb 2 day", "b 0 3 day"),
    ("b 3 day", "b 0 3 day"),
    ("b 1 day\nb -1 day ;borehole\nb 2", "b 0 2"),
    ("b 1 day\nb -1 day", "b 0 0"),
  )
  expect accepts_inlined(demands, line) and not accepts_inlined(demands, line, may_inline: false)
}

test "a wrong own line is caught" {
  wrong = each("b", "b 0 2 day", "b 0 3", "b 0 3 night", "b 3", "b 5 3 day", "c 0 3 day")
  expect not accepts_inlined("b 1 day ;shop\nb 2 day", wrong)
  expect accepts_inlined("b 3 day", "b 3 day") fails inp.Invalid { line: 2, .. }
}

test "an own line that adds up two patterns is caught" {
  wrong = each("b 0 3 day", "b 0 3 night", "b 0 3", "b 0 1 day", "b 0 1 day\n[DEMANDS]\nb 2 night")
  expect not accepts_inlined("b 1 day\nb 2 night", wrong)
  expect not accepts_inlined("b 1 day\nb -1 night", "b 0 0")
}

test "a junction that stays in [DEMANDS] has to keep its categories" {
  demands = "b 1 day\nb 2 night"
  expect accepts_inlined("{demands} ;shop", "b\n[DEMANDS]\n{demands} ;shop")
  expect not accepts_inlined("{demands} ;shop", "b\n[DEMANDS]\n{demands}")
}

const true_map = """
  removed_junction,moved_to,demand,pattern,category
  b,a,0,,
  c,a,0.25,day,'=school

  """

fn accepts_map(map: Str) -> Bool {
  text = sketch.model_text("R-a a-b b-c", "[DEMANDS]\na 1\nc 0.25 day ;=school")
  original = Model.parse(text)
  is_true_map(map, original, reduction_of(original))
}

test "the right map passes" { expect accepts_map(true_map) }

test "a wrong map is caught" {
  (right, wrong) = each(
    ("b,a,0,,\n", ""),
    ("c,a,0.25,day,'=school\n", ""),
    ("school\n", "school\na,a,1,,\n"),
    ("b,a", "R,a"),
    ("c,a", "c,b"),
    ("0.25", "0.2"),
    ("0.25", "0.251"),
    ("0.25", "1e999999999"),
    ("0.25", ""),
    ("day", "night"),
    ("school", "clinic"),
    ("day,", ""),
    ("day", "\"day"),
    ("removed_junction,moved_to", "moved_to,removed_junction"),
  )
  expect not accepts_map(true_map.replace(right, wrong))
}
