// Which of a hotel's rooms follow which. The packer and the unpacker both keep their links here,
// and it can't hold a circle.

// `depth` is how many links there are up to `base`, the room at the top, which follows no other.
pub data Node { parent: Size?, base: Size, depth: Int }

pub type Forest { pub readonly nodes: List<Node> }
  claim every room in 0..@nodes.size { is_in_place(@nodes, room) }
  // This is why adding two depths can't overflow.
  claim every node in @nodes { node.depth < tree_size(@nodes, node.base) }

spec fn tree_size(nodes: [Node], base: Int) -> Int { nodes.count(node => node.base == base) }

spec fn is_in_place(nodes: [Node], room: Int) -> Bool {
  require 0 <= room < nodes.size

  node = nodes[room]
  if node.parent is some(parent) {
    parent < nodes.size
      and node.base == nodes[parent].base
      and node.depth == nodes[parent].depth + 1
      and node.depth > 0
  } else {
    node.base == room and node.depth == 0
  }
}

pub fn Forest.new(room_count: Size) -> Forest {
  claim result.nodes.size == room_count and every node in result.nodes { node.parent is none }

  Forest { nodes: List.filled_by(room_count, room => Node { parent: none, base: room, depth: 0 }) }
}

// Returns false if the room already follows another, or the link would close a circle.
pub fn Forest.link(edit self, room: Size, parent: Size) -> Bool {
  require room < @nodes.size, parent < @nodes.size
  claim result == (old @nodes[room].parent is none and old @nodes[parent].base != room)
  claim @nodes.size == old @nodes.size
  claim every other in 0..@nodes.size {
    @nodes[other].parent
      == if result and other == room { parent } else { (old @nodes)[other].parent }
  }

  above = @nodes[parent]
  if @nodes[room].parent is not none or above.base == room { return false }

  var nodes = @nodes.map(node => if node.base == room {
    Node { parent: node.parent, base: above.base, depth: node.depth + above.depth + 1 }
  } else {
    node
  })

  nodes[room].parent = parent
  prove every i in 0..nodes.size { nodes[i].depth < tree_size(nodes, nodes[i].base) }

  @nodes = nodes
  true
}

// Returns the rooms in an order that has each after the one that it follows.
pub fn Forest.parents_first(self) -> List<Size> {
  claim every room in result { room < @nodes.size }
  claim every room: Size { room >= @nodes.size or result.has(room) }
  claim every j in 0..result.size, i in 0..j {
    result[i] != result[j] and @nodes[result[i]].parent != result[j]
  }

  List.filled_by(@nodes.size, room => Size(room)).sorted_by(room => @nodes[room].depth)
}

// The room that's reached by following that many links, if there are so many.
spec fn ancestor(forest: Forest, room: Int, links: Int) -> Int? {
  decreases links

  if not 0 <= room < forest.nodes.size { return none }
  if links <= 0 { return room }
  parent = forest.nodes[room].parent else return none
  ancestor(forest, parent, links - 1)
}

// However many links are followed from a room, they never lead back to it.
pub proof fn has_no_circle(forest: Forest, room: Int, links: Int) {
  require links > 0
  claim ancestor(forest, room, links) != room

  each_link_climbs(forest, room, links)
}

proof fn each_link_climbs(forest: Forest, room: Int, links: Int) {
  require links >= 0
  decreases links
  claim if ancestor(forest, room, links) is some(top) {
    0 <= top < forest.nodes.size and forest.nodes[top].depth == forest.nodes[room].depth - links
  }

  if links > 0 and 0 <= room < forest.nodes.size and forest.nodes[room].parent is some(parent) {
    each_link_climbs(forest, parent, links - 1)
  }
}
