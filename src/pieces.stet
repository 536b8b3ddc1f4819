// The pieces that phrases are made of, such as WM, 27TH and " OF MARCH". There are far fewer of
// them than there are phrases, so every one can be aligned with every stone (bounds.stet).
import ./byte_lanes { Codes, most_symbols, width }
import ./alphabet

// Each piece, and each set of pieces, is a node that has a gain on a given stone.
pub type Node = u32

// The empty tail, whose gain is 0.
pub const nothing: Node = 0

// No symbol has this code. It fills a lane whose piece has ended.
pub const padding: u8 = 63

// What comes before a piece: the opening, any slot, or the first part of its own phrase.
pub type Lead = opening | slot | piece

// Pieces side by side. Item i of `codes` has every piece's i-th symbol.
pub data Panel { lead: Lead, nodes: List<Node>, codes: List<Codes> }

// The gain of `to` is the highest of its sums. A sum comes after those for its parts.
pub data Sum { to: u32, first: Node, second: Node }

pub data Pieces { node_count: Size = 1, panels: List<Panel> = [], sums: List<Sum> = [] }

pub type Collector {
  node_count: Size = 1,
  sums: List<Sum> = [],
  by_lead: List<Map<Text, Node>> = Lead.all.map(_ => Map<Text, Node>()),
  sets: Map<List<Node>, Node> = Map(),
}

pub fn Collector.new() -> Collector { Collector {} }

fn Collector.new_node(edit self) -> Node {
  @node_count += 1
  u32(@node_count - 1)
}

// A long text is cut into several pieces, so that what each earns fits in a byte.
pub fn Collector.node(edit self, lead: Lead, text: Str) -> Node {
  if text.is_empty() { return nothing }

  var node = @short_node(lead, text.first_bytes(most_symbols))
  for at in most_symbols..text.size by most_symbols {
    second = @short_node(:piece, text[at..].first_bytes(most_symbols))
    to = @new_node()
    @sums.push(Sum { to, first: node, second })
    node = to
  }

  node
}

fn Collector.short_node(edit self, lead: Lead, text: Str) -> Node {
  if @by_lead[Int(lead)].get(text) is some(node) { return node }
  node = @new_node()
  @by_lead[Int(lead)][text] = node
  node
}

// A node whose gain is the highest of these.
pub fn Collector.best_of(edit self, nodes: [Node]) -> Node {
  if nodes is [only] { return only }
  if @sets.get(nodes) is some(node) { return node }

  to = @new_node()
  for first in nodes { @sums.push(Sum { to, first, second: nothing }) }
  @sets[nodes] = to
  to
}

pub fn Collector.finish(take self) -> Pieces {
  var panels = List<Panel>()
  for lead in Lead.all {
    // Pieces of about the same size share a panel, so that little of it is padding.
    var pieces = @by_lead[Int(lead)].entry_list()
    pieces.sort_by_int(piece => -piece.key.size)
    for members in pieces.chunks(width) {
      var codes = List.filled(members[0].key.size, [padding; width])
      for lane, piece in members {
        for at, byte in piece.key.bytes { codes[at][lane] = alphabet.code(byte) }
      }

      panels.push(Panel { lead, nodes: members.map(piece => piece.value), codes })
    }
  }

  Pieces { node_count: @node_count, panels, sums: @sums }
}
