// No demand moves to where water comes in, and the junction beside such a place stays.
import ../helpers/dam
import ../helpers/outcomes { moves_in }

test "demand beside a reservoir stays there" {
  pipes = "P1 Dam Works 10 160 140\nP2 Works Farm 1000 160 140\nP3 Farm Town 2000 160 140"
  expect moves_in(dam.model("Works 10 20\nFarm 10 0.5\nTown 10 1", pipes)) == ["Farm,Works,0.5,,"]
}

test "a main from a reservoir to a tank keeps the junction beside each" {
  pipes = """
    P1 Dam A 10 160 140
    P2 A B 100 160 140
    P3 B C 100 160 140
    P4 C D 300 160 140
    P5 D E 100 160 140
    P6 E Tower 10 160 140
    """
  expect moves_in(
    dam.model("A 10 1\nB 10 2\nC 10 3\nD 10 4\nE 10 5", pipes, "[TANKS]\nTower 50 3 0 5 8 0")
  ) == ["B,A,2,,", "C,A,3,,", "D,E,4,,"]
}

test "a loop through a reservoir keeps the junctions beside it, and not its middle one" {
  pipes = "P1 Dam A 50 160 140\nP2 A B 300 160 140\nP3 B C 100 160 140\nP4 C Dam 50 160 140"
  expect moves_in(dam.model("A 10 1\nB 10 2\nC 10 3", pipes)) == ["B,C,2,,"]
}

test "the junction beside a supply stays, and its dead end is trimmed" {
  junctions = "Hub 10 1\nB 10 2\nC 10 3\nLane 10 0.25\nBore 10 -3"
  pipes = "P1 Hub B 400 160 140\nP2 B C 100 160 140\nP3 C Bore 10 160 140\nP4 C Lane 30 50 140"
  expect moves_in(dam.model(junctions, pipes, "[PUMPS]\nPump Dam Hub POWER 5"))
    == ["B,C,2,,", "Lane,C,0.25,,"]
}

const borehole_pipes = """
  P1 Dam Hub 100 160 140
  P2 Hub A 30 75 140
  P3 A Bore 30 75 140
  P4 A Lane 30 50 140
  P5 Hub Idle 30 50 140
  """

test "a demand whose pattern goes below 0 is a supply, unless it's 0" {
  junctions = "Hub 10 1\nA 10 0.5\nBore 10 2 METER\nLane 10 0.25\nIdle 10 0 METER"
  expect moves_in(dam.model(junctions, borehole_pipes, "[PATTERNS]\nMETER 0.5 0\nMETER -1 -1"))
    == ["Lane,A,0.25,,", "Idle,Hub,0,,"]
}

test "a demand with no pattern is a supply if the default pattern goes below 0" {
  junctions = "Hub 10 1 HOMES\nA 10 0.5 HOMES\nBore 10 2\nLane 10 0.25 HOMES\nIdle 10 0.1 1"
  more = "[PATTERNS]\n1 1\nHOMES 0 2\nMETER -1\n[OPTIONS]\nPattern METER"
  expect moves_in(dam.model(junctions, borehole_pipes, more))
    == ["Lane,A,0.25,HOMES,", "Idle,Hub,0.1,1,"]
}
