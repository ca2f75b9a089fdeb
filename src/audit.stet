// The proofs end at a Reduction, and don't cover the files that are written from it. So they're
// read back, and compared with the Reduction, before anything is saved.
import big
import csv
import ./audit_lines { Changes }
import ./demands { Demand }
import ./encoding { Encoding }
import ./model { Model }
import ./network { LinkKind, Network }
import ./reduction { Reduction }

// Fails if the bytes aren't a valid model. With `may_inline`, a junction's own line may stand for
// its lines in [DEMANDS].
pub fn is_faithful(
  bytes: [u8],
  encoding: Encoding,
  original: Model,
  reduction: Reduction,
  may_inline: Bool = false,
) -> Bool {
  text = encoding.text_of(bytes) else return false

  // The audit needs no formula, but giving one stops the reader from looking at Viscosity. With
  // --formula that option may be invalid, and it's copied to the output as it is.
  written = Model.parse(text, encoding.charset, given: copy original.formula)
  changes = Changes { network: original.network, reduction, may_inline }
  has_same_nodes(written.network, original.network, reduction)
    and has_same_links(written.network, original.network, reduction)
    and has_same_demands(written, original, reduction, may_inline)
    and audit_lines.are_carried_over(written.lines, original.lines, changes)
}

// Under its heading, the map has a row for each of the reduction's moves, and no other.
pub fn is_true_map(text: Str, original: Model, reduction: Reduction) -> Bool {
  nodes = original.network.nodes
  {
    var sheet = csv.named_reader(text, ',')
    if sheet.names != ["removed_junction", "moved_to", "demand", "pattern", "category"] {
      return false
    }

    for move in reduction.moves {
      if not sheet.next() { return false }
      [junction, to, amount, pattern, category] = sheet.row else return false
      is_same = csv.unescape_formula(junction) == nodes[move.demand.junction].id
        and csv.unescape_formula(to) == nodes[move.to].id
        and original.demands.parse_amount(amount) == move.demand.amount
        and csv.unescape_formula(pattern) == move.demand.pattern
        and csv.unescape_formula(category) == move.demand.category
      if not is_same { return false }
    }

    not sheet.next()
  } catch csv.ParseError(_) {
    false
  }
}

fn has_same_nodes(written: Network, original: Network, reduction: Reduction) -> Bool {
  var count = 0
  for at, node in original.nodes {
    if reduction.contraction.is_node_removed(at) { continue }
    actual = written.nodes.get(count) else return false
    if actual.id != node.id or actual.kind != node.kind { return false }
    count += 1
  }

  count == written.nodes.size
}

fn has_same_links(written: Network, original: Network, reduction: Reduction) -> Bool {
  var count = 0
  for at, link in original.links {
    if reduction.contraction.is_link_removed[at] { continue }
    actual = written.links.get(count) else return false
    (from, to) = reduction.contraction.ends(link)
    kind: LinkKind = if reduction.joined.get(at) is some(pipe) { :pipe(pipe) } else { link.kind }
    is_same = actual.id == link.id
      and actual.kind == kind
      and actual.status == link.status
      and written.nodes[actual.from].id == original.nodes[from].id
      and written.nodes[actual.to].id == original.nodes[to].id
    if not is_same { return false }
    count += 1
  }

  count == written.links.size
}

// This works on numbers and not on their text, so that a digit that's lost in writing shows. The
// two models may count in different decimal places, but adding never makes more of them.
fn has_same_demands(
  written: Model,
  original: Model,
  reduction: Reduction,
  may_inline: Bool,
) -> Bool {
  lost_places = Size.of(original.demands.places - written.demands.places) else return false
  scale = big.Integer.from_int(10).pow(lost_places)
  planned = totals(original.network, reduction.demands, big.Integer.from_int(1))
  totals(written.network, written.demands.entries, scale)
    == if may_inline { as_inlined(planned, written) } else { planned }
}

// The demand of each junction, by pattern and category.
type Totals = Map<(Text, Text, Text), big.Integer>

// A junction that has no line in the written [DEMANDS] has no categories, and no total of zero. It
// still has to have its total under every pattern.
fn as_inlined(planned: Totals, written: Model) -> Totals {
  var sums = Totals()
  for (id, pattern, category), amount in planned {
    key: (Text, Text, Text) =
      (id, pattern, if has_demand_line(written, id) { category } else { "" })
    edit sum = sums.get_or_insert(key, big.Integer.from_int(0))
    sum = sum.add(amount)
  }

  sums.retain((key, sum) => not sum.is_zero() or has_demand_line(written, key.0))
  sums
}

fn has_demand_line(model: Model, id: Str) -> Bool {
  model.network.node_by_id.get(id) is some(node) and model.demands.has_demand_line[node]
}

fn totals(network: Network, entries: [Demand], scale: big.Integer) -> Totals {
  var sums = Totals()
  for demand in entries {
    key = (network.nodes[demand.junction].id, demand.pattern, demand.category)
    edit sum = sums.get_or_insert(key, big.Integer.from_int(0))
    sum = sum.add(demand.amount.mul(scale))
  }

  sums
}
