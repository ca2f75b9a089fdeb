// The map of where each removed junction's demand went.
import big
import csv
import ./demands { Demand, share }
import ./model { Model }

// A demand that was at a removed junction, and the junction that has it now.
pub data Move { demand: Demand, to: Size }

// A removed junction has a move for each of its demands, or one of 0 if it had none.
pub fn list_moves(entries: [Demand], home: [Size]) -> List<Move> {
  require every demand in entries { demand.junction < home.size }

  claim lists_removed_junctions(result, home)
  claim every pattern: Text, is_inside: [Bool] {
    taken_from(result, pattern, is_inside) == entries.sum(demand => {
      if home[demand.junction] == demand.junction {
        0
      } else {
        share(demand, demand.junction, pattern, is_inside)
      }
    })
  }

  claim every pattern: Text, is_inside: [Bool] {
    brought_to(result, pattern, is_inside) == entries.sum(demand => {
      if home[demand.junction] == demand.junction {
        0
      } else {
        share(demand, home[demand.junction], pattern, is_inside)
      }
    })
  }

  var moves = List<Move>(), has_move = List.filled(home.size, false)
  for demand in entries {
    invariant every node, is_in in has_move {
      if is_in {
        any move in moves { move.demand.junction == node }
      }
    }

    to = home[demand.junction]
    if to == demand.junction { continue }
    moves.push(Move { demand, to })
    has_move[demand.junction] = true
  }

  for junction, to in home {
    invariant every node, target in home {
      if has_move[node] or (node < junction and target != node) {
        any move in moves { move.demand.junction == node }
      }
    }

    if to == junction or has_move[junction] { continue }
    nothing = Demand { junction, pattern: "", category: "", amount: big.Integer.from_int(0) }
    moves.push(Move { demand: nothing, to })
  }

  moves.sort_by_int(move => move.demand.junction)
  moves
}

// Every removed junction is listed, always with its home, and no other is.
pub spec fn lists_removed_junctions(moves: [Move], home: [Size]) -> Bool {
  (every move in moves {
    move.to != move.demand.junction and home.get(move.demand.junction) == move.to
  })
    and every node, target in home {
      if target != node {
        any move in moves { move.demand.junction == node }
      }
    }
}

// The demand under one pattern that the map says has left a set of junctions.
pub spec fn taken_from(moves: [Move], pattern: Str, is_inside: [Bool]) -> Int {
  moves.sum(move => share(move.demand, move.demand.junction, pattern, is_inside))
}

// The same, for what it says has arrived there.
pub spec fn brought_to(moves: [Move], pattern: Str, is_inside: [Bool]) -> Int {
  moves.sum(move => share(move.demand, move.to, pattern, is_inside))
}

pub fn to_csv(model: Model, moves: [Move]) -> Text {
  nodes = model.network.nodes
  var sheet = csv.Writer.for_people(',', line_ending: :lf)
  sheet.write_row(["removed_junction", "moved_to", "demand", "pattern", "category"])
  for move in moves {
    demand = move.demand
    amount = model.demands.format(demand.amount)
    sheet.write_row([
      nodes[demand.junction].id,
      nodes[move.to].id,
      amount,
      demand.pattern,
      demand.category,
    ])
  }

  sheet.take_text()
}
