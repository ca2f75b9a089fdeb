// The command's options, messages and exit codes. behavior/ has the tests of each kind of rule.
import server/scenarios { read_file, run_command, write_file }
import ./helpers/command { junctions_left, refusal, with_model }
import ./helpers/sketch

test "the options choose what goes" with scenarios {
  with_model(sketch.model_text("R>a a-b/75 a-c/110"), () => {
    expect junctions_left("") == "a c"
    expect junctions_left("--max-diameter 110") == "a"
    expect junctions_left("-d 0") == "a b c"
    expect junctions_left("-d 110 --keep b") == "a b"
    expect junctions_left("-d 110 -k ac -k b") == "a b c"
  })
}

test "each mistake has its message and exit code, and nothing is written" with scenarios {
  model = sketch.model_text("R-a a-b")
  with_model(model, () => {
    write_file("bad", "[JUNCTIONS]\na\na")
    write_file("empty", "")
    expect run_command("bad -o out -m map") == refusal(1, "bad:3: there's already a node a")
    expect run_command("empty -o out -m map") == refusal(1, "empty: there are no junctions in it")
    expect run_command("x -o out -m map") == refusal(2, "\"x\": no such file or folder")
    expect run_command("in -o out -m map -k z") == refusal(2, "--keep: there's no node or link z")
    expect run_command("in -o ./in -m map") == refusal(2, "--out is the original model")
    expect run_command("in -o out -m map -d -1").exit_code == 2
    expect run_command("in -o out -m in") == refusal(2, "--map is the original model")
    expect run_command("in -o out -m out") == refusal(2, "--out and --map are the same file")
    expect run_command("in -o out -m no/map").exit_code == 3
    expect read_file("out") is none and read_file("map") is none and read_file("in") == model
  })
}
