// The part of the audit that covers the lines which a Reduction doesn't describe. It shares nothing
// with rewrite.stet on purpose, so that a slip in either one shows.
import ./demands
import ./inp { Line }
import ./network { Network }
import ./reduction { Reduction }

pub data Changes { network: read Network, reduction: read Reduction, may_inline: Bool }

// The written lines are the original's, in order, without those that describe what was removed.
pub fn are_carried_over(written: [Line], original: [Line], changes: Changes) -> Bool {
  var next = 0
  for line in original {
    if not changes.is_compared(line) or changes.describes_removed(line) { continue }
    skipped = written[next..].find_where(other => changes.is_compared(other)) else return false
    if not changes.is_copy(written[next + skipped], line) { return false }
    next += skipped + 1
  }

  not written[next..].any(line => changes.is_compared(line))
}

// Pipes and demands are compared by their values, and a joined pipe's route isn't compared.
fn Changes.is_compared(self, line: Line) -> Bool {
  name = line.fields.first() else return false
  match line.section {
    :pipes => false
    :demands => demands.names_multiplier(line)
    :vertices => not (@network.link_by_id.get(name) is some(link) and @reduction.joined.has(link))
    else => true
  }
}

// With one more field, a line of [STATUS], [QUALITY] or [REACTIONS] gives a range, and not a name.
fn Changes.describes_removed(self, line: Line) -> Bool {
  match (line.section, line.fields[..]) {
    (:junctions | :coordinates | :emitters, [node, ..]) => @is_node_removed(node)
    (:quality, [node] | [node, _]) => @is_node_removed(node)
    (:vertices | :leakage, [link, ..]) | (:status, [link, _]) => @is_link_removed(link)
    (:reactions, [_, link] | [_, link, _]) =>
      line.has_any_keyword(0, ["BULK", "WALL"]) and @is_link_removed(link)
    (:tags, [_, node, ..]) if line.has_keyword(0, "NODE") => @is_node_removed(node)
    (:tags, [_, link, ..]) if line.has_keyword(0, "LINK") => @is_link_removed(link)
    else => false
  }
}

fn Changes.is_copy(self, written: Line, original: Line) -> Bool {
  if written.section != original.section { return false }
  match (original.section, original.fields[..]) {
    // A demand can only follow an elevation.
    (:junctions, [id]) if @may_inline and written.fields.size > 2 =>
      written.fields[..2] == [id, "0"]
    (:junctions, _) => written.fields.first_items(2) == original.fields.first_items(2)
    (:labels, [_, _, _, anchor, ..]) if @is_node_removed(anchor) => {
      home =
        @reduction.contraction.home[@network.node_by_id.get(anchor) else panic("it was removed")]
      written.fields.get(3) == @network.nodes[home].id[..]
        and written.fields[..3] == original.fields[..3]
        and written.fields[4..] == original.fields[4..]
    }
    else => written.fields == original.fields
  }
}

fn Changes.is_node_removed(self, id: Str) -> Bool {
  @network.node_by_id.get(id) is some(node) and @reduction.contraction.is_node_removed(node)
}

fn Changes.is_link_removed(self, id: Str) -> Bool {
  @network.link_by_id.get(id) is some(link) and @reduction.contraction.is_link_removed[link]
}
