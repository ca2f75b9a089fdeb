// A run saves both outputs whole, or changes nothing.
import file_details
import server/scenarios { check_all_or_nothing, main_host, read_file, run_command, write_file }
import ../helpers/command { refusal, with_model }
import ../helpers/sketch

test "the model isn't written over the map under another name" with scenarios {
  with_model(sketch.model_text("R-a a-b"), () => {
    expect run_command("in -o ./map -m map") == refusal(2, "--out and --map are the same file")
    expect read_file("map") is none
  })
}

test "a model that can't be written leaves no map, or the earlier one" with scenarios {
  with_model(sketch.model_text("R-a a-b"), () => {
    failure = refusal(3, "\"missing/out\": no such file or folder")
    expect run_command("in -o missing/out -m map") == failure
    expect run_command("map -o a -m b") == refusal(2, "\"map\": no such file or folder")

    write_file("map", "earlier")
    expect run_command("in -o missing/out -m map") == failure
    expect read_file("map") == "earlier"
  })
}

// Every file on the machine, hidden or not, with its bytes.
fn all_files() -> Map<Text, List<u8>> { main_host().edit_disk(disk => copy disk.files) }

// Returns whether the run succeeded, and expects it to have changed no file if it didn't.
fn saves(out: Str, map: Str) -> Bool {
  before = all_files()
  has_saved = run_command("in -o {out} -m {map}").exit_code == 0
  if not has_saved { expect all_files() == before }
  has_saved
}

fn holds_outputs(out: Str, map: Str) -> Bool {
  (read_file(out) else "").ends_with("Units LPS\n")
    and (read_file(map) else "").ends_with("b,a,0,,\n")
}

test "wherever the outputs are sent, a run saves both or changes nothing" with scenarios {
  // Each name comes with the file that it leads to, if that can be written.
  places: List<(Str, Str?)> = [
    ("new", "new"),
    ("./new", "new"),
    ("NEW", "NEW"),
    ("to_new", "new"),
    ("old", "old"),
    ("to_old", "old"),
    ("folder/old", "folder/old"),
    ("folder", none),
    ("missing/new", none),
    ("read_only", none),
    ("in", none),
  ]
  (out, out_file) = places[each(0..places.size)]
  (map, map_file) = places[each(0..places.size)]
  with_model(sketch.model_text("R-a a-b"), () => {
    main_host().edit_disk(disk => { disk.ignores_case = true })
    for name in ["old", "folder/old", "read_only"] { write_file(name, "earlier") }
    file_details.chmod("read_only", 0o444)
    file_details.make_symlink("new", "to_new")
    file_details.make_symlink("old", "to_old")
    if out_file is some(model) and map_file is some(rows) and not model.equals_no_case_ascii(rows) {
      expect saves(out, map) and holds_outputs(model, rows)
    } else {
      expect not saves(out, map)
    }

    expect file_details.link_target("to_new") == "new".bytes
  })
}

test "however little room there is, a run saves both outputs or changes nothing" with scenarios {
  has_earlier_outputs = each(false, true)
  with_model(sketch.model_text("R-a a-b"), () => {
    if has_earlier_outputs {
      for name in ["out", "map"] { write_file(name, "earlier") }
    }

    var room = 0
    loop {
      main_host().edit_disk(disk => { disk.free_bytes = room })
      if saves("out", "map") { break }
      room += 10
    }

    expect room > 0 and holds_outputs("out", "map")
  })
}

test "a disk that fails once leaves no temporary file, and no model without its map"
    with scenarios {
  changes_before = each(0..30)
  with_model(sketch.model_text("R-a a-b"), () => {
    main_host().edit_disk(disk => { disk.failing_changes = [changes_before] })
    exit_code = run_command("in -o out -m map").exit_code
    names = all_files().keys().sorted().join(" ")
    expect (exit_code, names[..]) is (0, "in map out") | (3, "in" | "in map" | "in map out")
    if changes_before == 29 { expect exit_code == 0 }  // So every change has had its turn.
  })
}

test "whatever fails, each output is whole or untouched" with scenarios {
  other_output = each("map", "out")
  with_model(sketch.model_text("R-a a-b"), () => {
    check_all_or_nothing("in -o out -m map", ignored_files: [other_output])
  })
}
