import ./dead_ends
import ./model { Model }
import ./helpers/sketch

// Shows each run's nodes, with a bar where its surviving pipe is. Pipes up to 40 mm are trimmed.
fn runs_in(links: Str, more: Str = "") -> List<Text> {
  text = sketch.model_text(links, more)
  network = Model.parse(text).network
  find(network, dead_ends.find(network, 40.0)).map(run => {
    ids = run.nodes.map(node => network.nodes[node].id)
    "{ids[..run.survivor + 1].join("")}|{ids[run.survivor + 1..].join("")}"
  })
}

test "each junction goes to the nearer end, and a tie to the end that's listed first" {
  expect runs_in("a-b b-c c-d") == ["ab|cd"]
  expect runs_in("a-b/50/90 b-c c-d") == ["a|bcd"]
  expect runs_in("a-b b-c c-d/50/90") == ["abc|d"]
  expect runs_in("a-b b-c") == ["ab|c"]
}

test "a tie is seen although floats don't add up exactly" {
  expect runs_in("a-b/50/1.1 b-c/50/2.2 c-d/50/3.3") == ["abc|d"]
  expect runs_in("a-b/50/3.3 b-c/50/1.1 c-d/50/2.2") == ["ab|cd"]
  expect runs_in("a-b/50/1.1 b-c/50/2.200001 c-d/50/3.3") == ["ab|cd"]
}

test "a run points the way its surviving pipe does" { expect runs_in("a-b c-b c-d") == ["dc|ba"] }

test "a run stops at a branch, unless that's trimmed" {
  expect runs_in("a-b b-c c-d d-e c-x") == ["ab|c", "cd|e"]
  expect runs_in("a-b b-c c-d d-e c-x/25") == ["abc|de"]
}

test "a run stops at a pump and at what's protected" {
  expect runs_in("a-b b>c c-d") == []
  expect runs_in("a-b b-c c-d d-e", "[STATUS]\ncd Closed") == ["ab|c"]
  expect runs_in("a-b b-c c-d d-e", "[CONTROLS]\nLINK ab OPEN IF NODE d BELOW 1") == ["bc|d"]
}

test "a run ends beside a node that can't take demand" {
  expect runs_in("T-a a-b b-c") == ["ab|c"]
  expect runs_in("R-a a-b b-c c-T") == ["ab|c"]
  expect runs_in("R-a a-T") == []
  fixed = each("[DEMANDS]\nd -1", "[RULES]\nIF NODE d DEMAND > 1")
  expect runs_in("a-b b-c c-d d-e e-f f-g", fixed) == ["ab|c", "ef|g"]
  expect runs_in("a-b b-c c-Mult") == ["ab|c"]
}

test "a loop keeps a junction, and a ring keeps two" {
  expect runs_in("R>a a-b b-c c-d d-a") == ["ab|c", "c|da"]
  expect runs_in("a-b b-c c-d d-a") == ["ab|c", "c|da"]
  expect runs_in("a-b b-a") == []
}
