// What the rest of the model depends on stays, and a slip that would hide it is refused.
import server/scenarios { read_file, run_command }
import ../helpers/command { refusal, with_model }
import ../helpers/dam
import ../helpers/listing { Listing, whole }
import ../helpers/outcomes { moves_in, outcome_for }
import ../helpers/sketch
import ../helpers/towns { Town, is_ordinary }
import ../inp { Section }
import ../simplify { Settings }

test "tanks, their neighbours, pumps, valves and whatever a control names stay" (town: Town) {
  outcome = outcome_for(town)
  original = Listing.of(town.text())
  for section in [
    "TANKS", "RESERVOIRS", "PUMPS", "VALVES", "CONTROLS", "RULES", "PATTERNS", "OPTIONS",
  ] {
    expect outcome.model.under([section]) == original.under([section])
  }

  if town.watched is some(at) { expect outcome.remains[at] }
  links = town.links()
  for link in links {
    if town.can_take_demand(link.from) and town.can_take_demand(link.to) { continue }
    expect outcome.remains[link.from] and outcome.remains[link.to]
  }

  for row in original.under(["PIPES"]) {
    if not is_ordinary(links[whole(row[0])].kind) { expect outcome.model.under(["PIPES"]).has(row) }
  }
}

test "demand stays on its own side of a valve, and moves to a junction that a control names" {
  junctions = "Hub 10 1\nLow 5 0.2\nEnd 5 0.4\nClinic 10 0.6\nYard 10 0.1"
  pipes = "{dam.to_hub}\nP2 Low End 30 50 140\nP3 Hub Clinic 30 50 140\nP4 Clinic Yard 30 50 140"
  more = "[VALVES]\nV1 Hub Low 100 PRV 25 0\n[CONTROLS]\nLINK V1 CLOSED IF NODE Clinic BELOW 20"
  output = simplify.simplify(dam.model(junctions, pipes, more), Settings {})
  expect output.map.lines()[1..] == ["End,Low,0.4,,", "Yard,Clinic,0.1,,"]
  expect output.summary.starts_with("junctions: 5 -> 3\n")
}

test "no demand moves to a junction whose demand a rule reads, or across a check valve" {
  junctions = "Hub 10 1\nMeter 10 2\nNext 10 0.3\nTip 10 0.4\nBack 10 0.5\nShed 10 0.6"
  pipes = """
    {dam.to_hub}
    P2 Hub Meter 30 50 140
    P3 Meter Next 30 50 140
    P4 Next Tip 30 50 140
    P5 Hub Back 30 50 140 0 CV
    P6 Back Shed 30 50 140
    """
  rule = "[RULES]\nRULE 1\nIF JUNCTION Meter DEMAND > 3\nTHEN PIPE P1 STATUS IS OPEN"
  expect moves_in(dam.model(junctions, pipes, rule)) == ["Tip,Next,0.4,,", "Shed,Back,0.6,,"]
}

// This is one of README.md's known limits.
test "controls whose heading is in the middle of a line aren't seen" {
  options = "Units LPS[CONTROLS]\nLINK P2 CLOSED IF NODE Tip BELOW 3"
  expect moves_in(dam.model("Hub 10 1\nTip 10 2", dam.to_tip, options: options)) == ["Tip,Hub,2,,"]
}

test "appended controls that begin with a byte-order mark are refused" with scenarios {
  controls = "\u{feff}[CONTROLS]\nLINK P2 CLOSED IF NODE Tip BELOW 3\n"
  with_model(dam.model("Hub 10 1\nTip 10 2", dam.to_tip) + controls, () => {
    expect run_command("in -o out -m map")
      == refusal(1, "in:11: a byte-order mark may only begin the file")
    expect read_file("out") is none and read_file("map") is none
  })
}

test "a status that has words after it is refused" with scenarios {
  with_model(dam.model("Hub 10 1\nTip 10 2", dam.to_tip, "[STATUS]\nP2 Closed for repair"), () => {
    expect run_command("in -o out -m map")
      == refusal(1, "in:10: only a comment may follow the status Closed")
    expect read_file("out") is none and read_file("map") is none
  })
}

test "a link that's named like a status stays, even if the range that it ends is empty" {
  text = sketch.model_text("R-a a-b", "[STATUS]\nab Closed Open\n").replace("ab a b", "Closed a b")
  expect simplify.simplify(text, Settings {}).model.utf8_lossy() == text
}

// Each of these keeps the dead end from a to b.
const protections: List<Text> = [
  "[CONTROLS]\nLINK ab CLOSED IF NODE b BELOW 3",
  "[RULES]\nRULE 1\nIF SYSTEM TIME > 3\nTHEN PIPE ab STATUS IS CLOSED",
  "[STATUS]\nab Closed",
  "[STATUS]\nab active",
  "[STATUS]\naa az Closed",
  "[EMITTERS]\nb 1",
  "[LEAKAGE]\nab 1 1",
  "[SOURCES]\nb MASS 2",
  "[REPORT]\nLinks ab",
]

// What may stray in front of a line, and after it.
const slips: List<(Text, Text)> = [
  ("", ""),
  ("\u{feff}", ""),
  (" \t\u{feff}", ""),
  ("\u{feff} ", ""),
  ("", " 2024"),
  ("", " for repair"),
]

// A heading that isn't seen leaves its lines in the section above, so every section has a turn.
test "a slip in a line that protects a pipe is refused at that line, or the pipe still stays" {
  lines = protections[each(0..protections.size)].lines()
  (front, back) = slips[each(0..slips.size)]
  last_letter: List<u8> = each(copy "\u{eb}".bytes, [0xeb])
  for above in Section.all.filter(section => section != :end) {
    for at, line in lines {
      start = sketch.model_text("R-a a-b", "[{above.name}]\n{lines[..at].join("\n")}\n")
      rest = "{front}{line}{back}\n{lines[at + 1..].join("\n")}"
      output = simplify.simplify(concat([start, rest, "\n;", last_letter]), Settings {}) catch e {
        expect e is inp.Invalid(problem) and problem.line == start.count("\n") + 1
        continue
      }

      expect output.summary.contains("pipes: 2 -> 2")
    }
  }
}
