// The nodes and links of a model. Each is referred to by its position in its list.
import ./inp { Line }

pub type NodeKind = junction | reservoir | tank

pub data Node {
  id: Text,
  kind: NodeKind,
  is_kept: Bool = false,  // It has to stay.

  // It has to stay, and can't take another junction's demand. That's so of a supply, of a junction
  // whose demand a rule reads, and of one whose name EPANET may misread in [DEMANDS].
  refuses_demand: Bool = false,
}

// Only a junction can have a demand.
pub fn Node.can_take_demand(self) -> Bool { @kind == :junction and not @refuses_demand }

pub fn Node.can_be_removed(self) -> Bool { @can_take_demand() and not @is_kept }

// These are in the model's own units.
pub data Pipe { length: F64, diameter: F64, roughness: F64, minor_loss: F64 = 0.0 }

pub type LinkKind = pipe(Pipe) | pump | valve

// As a pipe's own line gives it. [STATUS] may say otherwise.
pub type Status = open | closed | check_valve

pub data Link {
  id: Text,
  from: Size,
  to: Size,
  kind: LinkKind,
  status: Status = :open,
  is_kept: Bool = false,  // It has to stay exactly as it is.
}

pub fn Link.can_be_removed(self) -> Bool { @kind is :pipe(_) and not @is_kept }

pub fn Link.other_end(self, node: Size) -> Size {
  if node == @from { @to } else { @from }
}

// Nodes and links have separate names, so a junction and a pipe may both be called 12.
pub data Network {
  nodes: List<Node> = [],
  links: List<Link> = [],
  node_by_id: Map<Text, Size> = Map(),
  link_by_id: Map<Text, Size> = Map(),
}

pub fn Network.from_lines(lines: [Line]) -> Network {
  var network = Network {}
  for line in lines {
    if line.fields.is_empty() { continue }
    match line.section {
      :junctions => network.add_node(line, :junction)
      :reservoirs => network.add_node(line, :reservoir)
      :tanks => network.add_node(line, :tank)
      else => {}
    }
  }

  for line in lines {
    if line.fields.is_empty() { continue }
    match line.section {
      :pipes => network.add_pipe(line)
      :pumps => network.add_link(line, :pump)
      :valves => network.add_link(line, :valve)
      else => {}
    }
  }

  network
}

// Returns the sizes of a link that's known to be a pipe.
pub fn Network.pipe(self, link: Size) -> Pipe {
  :pipe(pipe) = @links[link].kind else panic("the link is a pipe")
  pipe
}

// Lists the links that meet at each node.
pub fn Network.links_at_nodes(self) -> List<List<Size>> {
  claim result.size == @nodes.size
  claim every at, link in @links {
    link.from < @nodes.size
      and link.to < @nodes.size
      and result[link.from].has(at)
      and result[link.to].has(at)
  }

  var links_at = List.filled(@nodes.size, List<Size>())
  for at, link in @links {
    links_at[link.from].push(at)
    links_at[link.to].push(at)
  }

  links_at
}

// Returns the node that a field names.
pub fn Network.node_in(self, line: Line, at: Int) -> Size {
  id = line.field(at, "node")
  @node_by_id.get(id) else fail line.invalid("there's no node {id}")
}

// Returns the link that a field names.
pub fn Network.link_in(self, line: Line, at: Int) -> Size {
  id = line.field(at, "link")
  @link_by_id.get(id) else fail line.invalid("there's no link {id}")
}

fn Network.add_node(edit self, line: Line, kind: NodeKind) {
  id = line.fields[0]
  if @node_by_id.has(id) { fail line.invalid("there's already a node {id}") }
  @node_by_id[id] = @nodes.size
  @nodes.push(Node { id, kind })
}

fn Network.add_link(edit self, line: Line, kind: LinkKind, status: Status = :open) {
  id = line.fields[0]
  if @link_by_id.has(id) { fail line.invalid("there's already a link {id}") }
  from = @node_in(line, 1)
  to = @node_in(line, 2)
  if from == to {
    fail line.invalid("link {id} starts and ends at the same node")
  }

  @link_by_id[id] = @links.size

  // A closed pipe is a shut valve, and a CV pipe holds a check valve.
  @links.push(Link { id, from, to, kind, status, is_kept: status != :open })
}

// ID, two nodes, length, diameter and roughness, and then a minor loss, a status, or both.
fn Network.add_pipe(edit self, line: Line) {
  length = line.float(3, "length")
  diameter = line.float(4, "diameter")
  roughness = line.float(5, "roughness")
  has_minor_loss = line.fields.size > 7 or (line.fields.size == 7 and status_in(line, 6) is none)
  minor_loss = if has_minor_loss { line.float(6, "minor loss") } else { 0.0 }
  if length <= 0.0 or diameter <= 0.0 {
    fail line.invalid("a pipe's length and diameter have to be above 0")
  }

  if roughness < 0.0 or minor_loss < 0.0 {
    fail line.invalid("a pipe's roughness and minor loss can't be negative")
  }

  status_at = if has_minor_loss { 7 } else { 6 }
  status: Status = if status_at < line.fields.size {
    status_in(line, status_at)
      else fail line.invalid("a pipe's status has to be Open, Closed or CV")
  } else {
    :open
  }

  @add_link(line, :pipe(Pipe { length, diameter, roughness, minor_loss }), status)
}

fn status_in(line: Line, at: Int) -> Status? {
  if line.has_keyword(at, "OPEN") { return :open }
  if line.has_keyword(at, "CLOSED") { return :closed }
  if line.has_keyword(at, "CV") { :check_valve } else { none }
}
