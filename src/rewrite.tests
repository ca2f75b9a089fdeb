import ./simplify
import ./helpers/sketch

fn reduced(text: Str) -> List<Text> {
  simplified = simplify.simplify(text, simplify.Settings { max_diameter: 100.0 })
  output = simplified.model.utf8() else panic("the input was UTF-8")
  output.lines().map(line => "{line}")
}

// Returns the lines that go, each after a minus, and then those that are new, each after a plus.
fn changes(links: Str, more: Str) -> List<Text> {
  text = sketch.model_text(links, more)
  after = reduced(text)
  before: List<Text> = text.lines().map(line => "{line}")
  gone = before.filter(line => not after.has(line)).map(line => "-{line}")
  added = after.filter(line => not before.has(line) and not line.is_empty())
  gone + added.map(line => "+{sketch.squeezed(line)}")
}

test "every section forgets a trimmed junction and its pipe" {
  more = """
    [STATUS]
    ab Open
    [EMITTERS]
    b 0
    [LEAKAGE]
    ab 0 0
    [QUALITY]
    a 0.1
    b 0.2
    b c 0.3
    [REACTIONS]
    Order Bulk 1
    Bulk ab -0.5
    Wall ab -1
    Wall Ra -1
    [TAGS]
    NODE b house
    LINK ab uPVC
    LINK b stray
    [COORDINATES]
    b 1 2
    [VERTICES]
    ab 3 4
    [LABELS]
    5 6 "Old mill" b
    7 8 "b"
    """
  expect changes("R-a a-b", more) == [
    "-b",
    "-ab a b 10 50 140",
    "-ab Open",
    "-b 0",
    "-ab 0 0",
    "-b 0.2",
    "-Bulk ab -0.5",
    "-Wall ab -1",
    "-NODE b house",
    "-LINK ab uPVC",
    "-b 1 2",
    "-ab 3 4",
    `-5 6 "Old mill" b`,
    `+5 6 "Old mill" a`,
  ]
}

test "a line that lacks its value goes too, and a range stays" {
  more = "[QUALITY]\nb\nb z 1\n[REACTIONS]\nBulk ab\nBulk ab z 1"
  expect reduced(sketch.model_text("R-a a-b", more))
    .join("|")
    .ends_with("[QUALITY]|b z 1|[REACTIONS]|Bulk ab z 1")
}

test "demands are added exactly, and those of other junctions are left as written" {
  more = "[DEMANDS]\nMULTIPLY 2\nb 0.2 day\na 0.1 day\nb 3 day ;school\nb 1e-3\nc 1.50"
  expect changes("R-a a-b T-c", more) == [
    "-b", "-ab a b 10 50 140", "-b 0.2 day", "-a 0.1 day", "-b 3 day ;school", "-b 1e-3",
    "+a 0.3 day", "+a 3 day ;school", "+a 0.001",
  ]
}

test "a junction that gains only placeholders keeps its own demand, and they're added up" {
  more = "[JUNCTIONS]\nc 5 1.5 day\n[PIPES]\n1 T c 9 50 140\n2 c b 9 50 140\n[DEMANDS]\nb 0 fire\nb 0.0 fire"
  expect changes("b-d", more).filter(line => line.starts_with("+"))
    == ["+c 5 0", "+c 0 fire", "+c 1.5 day"]
}

test "a [DEMANDS] section is added before [END] if it's needed" {
  text = """
    [JUNCTIONS]
    a 12 1 day ;corner
    b 11 2 night
    [TANKS]
    T
    [PIPES]
    1 T a 5 50 140
    2 a b 5 50 140
    [END]
    b
    """
  lines = reduced(text)
  expect lines.map(line => sketch.squeezed(line)) == [
    "[JUNCTIONS]", "a 12 0 ;corner", "[TANKS]", "T", "[PIPES]", "1 T a 5 50 140",
    "[DEMANDS]", "a 1 day", "a 2 night", "", "[END]", "b",
  ]
}

test "a run becomes one pipe, and its demand goes to the nearer ends" {
  more = "[DEMANDS]\nb 1\nc 2\nx 4\n[TAGS]\nLINK ab AC\nLINK bc uPVC"
  expect changes("a-b/200/30 b-c/200/20 c-d/200/40 c-x", more) == [
    "-b",
    "-c",
    "-x",
    "-ab a b 30 200 140",
    "-bc b c 20 200 140",
    "-cd c d 40 200 140",
    "-cx c x 10 50 140",
    "-b 1",
    "-c 2",
    "-x 4",
    "-LINK ab AC",
    "+bc a d 90 200 140 0 Open",
    "+a 1",
    "+d 6",
  ]
}

// [VERTICES] is the last section here, and [DEMANDS] has to be added after it.
test "a joined pipe is drawn along its run, whichever way the old pipes pointed" {
  text = """
    [JUNCTIONS]
    a 0
    b 0 1
    c 0
    d 0
    [PIPES]
    1 b a 5 200 140
    2 b c 5 200 140
    3 c d 5 200 140
    [COORDINATES]
    a 0 0
    b 3 0
    d 9 0
    [VERTICES]
    3 7 0
    1 2 0
    1 1 0
    2 4 0
    2 5 0
    """
  expect reduced(text)
    .map(line => sketch.squeezed(line))
    .join("|")
    .ends_with("a 0 0|d 9 0|[VERTICES]|2 1 0|2 2 0|2 3 0|2 4 0|2 5 0|2 7 0|[DEMANDS]|a 1|")
}

test "unusual names survive being written" {
  name = each(`"Main Road"`, `"[1]"`, "a\"b", "\"\u{c}x\"", "x\u{b}y", `""`)
  pattern = each("day", `[a"b`, `"week end"`)
  text = """
    [JUNCTIONS]
    {name} 0 1
    middle 0 2 {pattern}
    far 0
    [PIPES]
    {name} {name} middle 9 200 140
    2 middle far 1 200 140
    """
  expect not reduced(text).any(line => line.contains("middle"))
  expect not reduced(text.replace("far 1 200", "far 99 200")).any(line => line.contains("middle"))
}

test "a junction whose name reads as the demand multiplier is given no demand" {
  name = "Multiply"[..each(4..=8)] + each("", "1")
  text =
    "[JUNCTIONS]\n{name} 0\nb 0 2\n[TANKS]\nT\n[PIPES]\n1 T {name} 9 50 140\n2 {name} b 9 50 140"
  expect reduced(text).join("\n") == text
}

// EPANET refuses a line that names a node or a link which is only defined further down.
test "in a model that was put together from two zones, a junction comes before its new uses" {
  text = """
    [TITLE]
    Two zones
    [JUNCTIONS]
    a 0
    b 0 2
    [PIPES]
    1 a b 50 200 140
    [DEMANDS]
    a 3
    [LABELS]
    5 6 Mill b
    [JUNCTIONS]
    c 0
    [PIPES]
    2 b c 9 200 140
    [END]
    """
  expect reduced(text).map(line => sketch.squeezed(line)) == [
    "[TITLE]",
    "Two zones",
    "[JUNCTIONS]",
    "a 0",
    "[JUNCTIONS]",
    "c 0",
    "[PIPES]",
    "1 a c 59 200 140 0 Open",
    "[PIPES]",
    "[DEMANDS]",
    "a 3",
    "c 2",
    "[LABELS]",
    "5 6 Mill c",
    "[END]",
  ]
}

test "what a control or a rule names later on its line stays too" {
  more = each(
    "[RULES]\nRULE 1\nIF NODE a HEAD > 1 THEN PIPE ab STATUS IS CLOSED",
    "[RULES]\nRULE 1 IF JUNCTION b HEAD > 1\nTHEN PIPE Ra STATUS IS CLOSED",
    "[CONTROLS]\nLINK Ra CLOSED IF NODE a ABOVE 1 AND NODE b BELOW 3",
  )
  expect changes("R-a a-b", more) == []
}

test "demands under the heading [DEMAND] count" {
  more = "[JUNCTIONS]\nb 0 2\n[PIPES]\nab a b 10 50 140\n[DEMAND]\na 7"
  expect changes("R-a", more) == ["-b 0 2", "-ab a b 10 50 140", "-a 7", "+a 9"]
}

test "a label that follows its junction keeps the fields after its anchor" {
  expect changes("R-a a-b", "[LABELS]\n5 6 Mill b Arial 10").last() == "+5 6 Mill a Arial 10"
}
