import ./model { Model }
import ./helpers/sketch

fn trimmed(links: Str, more: Str = "") -> Text {
  text = sketch.model_text(links, more)
  network = Model.parse(text).network
  find(network, 100.0).map(step => network.nodes[step.junction].id).sorted().join(" ")
}

test "a branch is trimmed back to a loop" {
  expect trimmed("R-a a-b b-c c-a c-d d-e d-f f-g") == "d e f g"
}

test "a pipe at the limit is small, and a wider one holds on to what leads to it" {
  expect trimmed("R-a a-b/100 a-c c-d/100.1 d-e") == "b e"
}

test "a junction stays beside a tank, a reservoir or a pump" {
  expect trimmed("T-a a-b R-c c>d d-e") == "b e"
}

test "an island keeps one pipe" { expect trimmed("a-b b-c c-d") == "a b" }

test "a pair of parallel pipes isn't a dead end" { expect trimmed("R-a a-b b-a") == "" }

test "a branch is only trimmed as far as what's protected" {
  branch = "R-a a-b b-c c-d"
  expect trimmed(branch, "[CONTROLS]\nLINK Ra OPEN IF NODE c BELOW 1") == "d"
  expect trimmed(branch, "[CONTROLS]\nLINK bc OPEN AT TIME 1") == "d"
  expect trimmed(branch, "[STATUS]\ncd Closed") == ""
  expect trimmed(branch, "[RULES]\nIF NODE b DEMAND > 1") == "d"
  expect trimmed(branch, "[DEMANDS]\nb -1") == "d"
}
