// Names mean the same in UTF-8 and in Windows-1252, and a byte-order mark may only begin the file.
import csv
import server/scenarios { read_file, read_file_bytes, run_command, write_file }
import ../helpers/command { with_model }
import ../helpers/sketch
import ../inp
import ../simplify { Settings }

// In Windows-1252, the junction's name has a curly apostrophe, and the category has a dash.
test "a Windows model's names are the same in --keep and in the map" with scenarios {
  name = concat(["Botha", [u8(0x92)], "s"])
  model = concat([
    "[JUNCTIONS]\na\n",
    name,
    "\n[TANKS]\nT\n[PIPES]\n1 T a 9 2 140\n2 a ",
    name,
    " 9 2 140\n",
    "[DEMANDS]\n",
    name,
    " 1 ;Res ",
    [u8(0x96)],
    " low cost\n",
  ])
  with_model("", () => {
    write_file("in", model)
    expect run_command("in -o out -m map").exit_code == 0
    expect (read_file("map") else "").ends_with("\nBotha\u{2019}s,a,1,,Res \u{2013} low cost\n")
    expect run_command("in -o out -m map --keep Botha\u{2019}s").exit_code == 0
    expect read_file_bytes("out") == model
  })
}

// What Windows shows for each byte from 0x80 to 0x9f. It agrees with Unicode's numbers after that.
const shown_by_windows = "€\u{81}‚ƒ„…†‡ˆ‰Š‹Œ\u{8d}Ž\u{8f}\u{90}‘’“”•–—˜™š›œ\u{9d}žŸ"

test "any character is the same in the model, in --keep and in the map" {
  byte = each(0x80..=0xff)
  shown = if byte < 0xa0 { shown_by_windows.char_list()[byte - 0x80] } else { Char(u8(byte)) }
  written: List<u8> = each([u8(byte)], copy "{shown}".bytes)
  pipes = "[TANKS]\nT\n[PIPES]\n1 T a? 9 2 140\n"
  text = "[JUNCTIONS]\na?\nb?\n{pipes}2 a? b? 9 2 140\n[DEMANDS]\nb? 1 day? ;shop?\n"
  input = text.bytes.replace("?", written)

  output = simplify.simplify(input, Settings {})
  rows = csv.rows(output.map, ',').map(row => row.join("|"))
  expect rows[1..] == ["b{shown}|a{shown}|1|day{shown}|shop{shown}"]
  demand = inp.format_line(["a?", "1", "day?"], "shop?")
  expect output.model == "[JUNCTIONS]\na?\n{pipes}[DEMANDS]\n{demand}\n".bytes.replace("?", written)
  expect simplify.simplify(input, Settings { keep: ["b{shown}"] }).model == input
}

// EPANET compares bytes. As characters, Windows' dash and S-caron are both above its e-acute.
test "a range in [STATUS] goes by the file's own bytes" {
  (first, id, last, is_inside): (List<u8>, List<u8>, List<u8>, Bool) = each(
    (['a'], [0x96], [0xe9], true),
    ([0x8a], [0xe9], [0xff], true),
    (['a'], [0xe9], [0x8a], false),
    (['a'], copy "\u{2013}".bytes, copy "\u{e9}".bytes, false),
    (['a'], copy "\u{e9}".bytes, copy "\u{160}".bytes, true),
  )
  nodes = "[JUNCTIONS]\na\nb\n[TANKS]\nT\n[PIPES]\n1 T a 9 2 140\n"
  input = concat([nodes, id, " a b 9 2 140\n[STATUS]\n", first, " ", last, " Closed\n"])
  expect (simplify.simplify(input, Settings {}).model == input) == is_inside
}

test "a Windows model that becomes valid UTF-8 is read back as Windows-1252" {
  nodes = "[JUNCTIONS]\nVo\u{eb}l\n[TANKS]\nT\n"
  pipes = "[PIPES]\n1 T Vo\u{eb}l 9 2 140\n"
  input = concat([nodes, pipes, "2 Vo\u{eb}l tip 9 2 140\n[JUNCTIONS]\ntip ;", [u8(0xeb)]])
  expect simplify.simplify(input, Settings {}).model == concat([nodes, "[JUNCTIONS]\n", pipes])
}

// The model is Windows-1252 if its title isn't valid UTF-8.
fn titled(start: Str, title: [u8], ending: Str) -> List<u8> {
  concat([start, "[TITLE]\n", title, "\n", sketch.model_text("R-a a-b", ending)])
}

test "a byte-order mark is refused at the start of any line before [END], but the first" {
  title: List<u8> = each(copy "\u{eb}".bytes, [0xeb])
  mark = "\u{feff}"
  for ending in [mark, "{mark};note", "  {mark}Trials 9", "{mark}[END]"] {
    expect simplify.simplify(titled(mark, title, ending), Settings {}) fails inp.Invalid {
      line: 16,
      ..,
    }
  }

  for start in [" {mark}", "{mark}{mark}"] {
    expect simplify.simplify(titled(start, title, ""), Settings {}) fails inp.Invalid {
      line: 1,
      ..,
    }
  }

  for ending in ["[END]\n{mark}[CONTROLS]", ";{mark}", "Map {mark}", "\u{ef}\u{bb}\u{bf}"] {
    expect simplify.simplify(titled(mark, title, ending), Settings {}) succeeds
  }
}

test "a quoted name that begins with a byte-order mark is still quoted on a new line" {
  title: List<u8> = each(copy "\u{eb}".bytes, [0xeb])
  name = "\"\u{feff}c\""
  more = "[JUNCTIONS]\n{name}\nd 0 1\n[PIPES]\n1 T {name} 9 50 140\n2 {name} d 9 50 140"
  expect simplify.simplify(titled("", title, more), Settings {}).model
    .contains("[DEMANDS]\n {name} ")
}
