// What the rest of the model depends on stays, and a slip that would hide it is refused.
import server/scenarios { read_file, run_command }
import ../helpers/command { refusal, with_model }
import ../helpers/dam
import ../helpers/listing { Listing, whole }
import ../helpers/outcomes { outcome_for }
import ../helpers/sketch
import ../helpers/towns { Town, is_ordinary }
import ../inp { Section }
import ../simplify { Settings }

test "tanks, their neighbours, pumps, valves and whatever a control names stay" (town: Town) {
  outcome = outcome_for(town)
  original = Listing.of(town.text())
  for section in [
    "TANKS", "RESERVOIRS", "PUMPS", "VALVES", "CONTROLS", "RULES", "PATTERNS", "OPTIONS",
  ] {
    expect outcome.model.under([section]) == original.under([section])
  }

  if town.watched is some(at) { expect outcome.remains[at] }
  links = town.links()
  for link in links {
    if town.can_take_demand(link.from) and town.can_take_demand(link.to) { continue }
    expect outcome.remains[link.from] and outcome.remains[link.to]
  }

  for row in original.under(["PIPES"]) {
    if not is_ordinary(links[whole(row[0])].kind) { expect outcome.model.under(["PIPES"]).has(row) }
  }
}

test "appended controls that begin with a byte-order mark are refused" with scenarios {
  controls = "\u{feff}[CONTROLS]\nLINK P2 CLOSED IF NODE Tip BELOW 3\n"
  with_model(dam.model("Hub 10 1\nTip 10 2", dam.to_tip) + controls, () => {
    expect run_command("in -o out -m map")
      == refusal(1, "in:11: a byte-order mark may only begin the file")
    expect read_file("out") is none and read_file("map") is none
  })
}

test "a status that has words after it is refused" with scenarios {
  with_model(dam.model("Hub 10 1\nTip 10 2", dam.to_tip, "[STATUS]\nP2 Closed for repair"), () => {
    expect run_command("in -o out -m map")
      == refusal(1, "in:10: only a comment may follow the status Closed")
    expect read_file("out") is none and read_file("map") is none
  })
}

test "a link that's named like a status stays, even if the range that it ends is empty" {
  text = sketch.model_text("R-a a-b", "[STATUS]\nab Closed Open\n").replace("ab a b", "Closed a b")
  expect simplify.simplify(text, Settings {}).model.utf8_lossy() == text
}

// Each of these keeps the dead end from a to b.
const protections: List<Text> = [
  "[CONTROLS]\nLINK ab CLOSED IF NODE b BELOW 3",
  "[RULES]\nRULE 1\nIF SYSTEM TIME > 3\nTHEN PIPE ab STATUS IS CLOSED",
  "[STATUS]\nab Closed",
  "[STATUS]\nab active",
  "[STATUS]\naa az Closed",
  "[EMITTERS]\nb 1",
  "[LEAKAGE]\nab 1 1",
  "[SOURCES]\nb MASS 2",
  "[REPORT]\nLinks ab",
]

// What may stray in front of a line, and after it.
const slips: List<(Text, Text)> = [
  ("", ""),
  ("\u{feff}", ""),
  (" \t\u{feff}", ""),
  ("\u{feff} ", ""),
  ("", " 2024"),
  ("", " for repair"),
]

// A heading that isn't seen leaves its lines in the section above, so every section has a turn.
test "a slip in a line that protects a pipe is refused at that line, or the pipe still stays" {
  lines = protections[each(0..protections.size)].lines()
  (front, back) = slips[each(0..slips.size)]
  last_letter: List<u8> = each(copy "\u{eb}".bytes, [0xeb])
  for above in Section.all.filter(section => section != :end) {
    for at, line in lines {
      start = sketch.model_text("R-a a-b", "[{above.name}]\n{lines[..at].join("\n")}\n")
      rest = "{front}{line}{back}\n{lines[at + 1..].join("\n")}"
      output = simplify.simplify(concat([start, rest, "\n;", last_letter]), Settings {}) catch e {
        expect e is inp.Invalid(problem) and problem.line == start.count("\n") + 1
        continue
      }

      expect output.summary.contains("pipes: 2 -> 2")
    }
  }
}
