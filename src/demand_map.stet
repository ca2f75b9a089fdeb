// The map of where each removed junction's demand went.
import csv
import ./contraction { Contraction }
import ./demands { Demand }
import ./model { Model }

// A removed junction has a row for each of its demands, or one row of 0 if it had none.
pub fn to_csv(model: Model, contraction: Contraction) -> Text {
  nodes = model.network.nodes
  var demands_at = List.filled(nodes.size, List<Demand>())
  for demand in model.demands.entries { demands_at[demand.junction].push(demand) }

  var sheet = csv.Writer.for_people(',', line_ending: :lf)
  sheet.write_row(["removed_junction", "moved_to", "demand", "pattern", "category"])
  for at, node in nodes {
    if not contraction.is_node_removed(at) { continue }
    home = nodes[contraction.home[at]].id
    if demands_at[at].is_empty() { sheet.write_row([node.id, home, "0", "", ""]) }
    for demand in demands_at[at] {
      amount = model.demands.format(demand.amount)
      sheet.write_row([node.id, home, amount, demand.pattern, demand.category])
    }
  }

  sheet.take_text()
}
