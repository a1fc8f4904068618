// A fixed number of slots, each of which is empty or holds a distance. Changing one, or finding the
// first that's small enough, takes logarithmic time.

import ./chunk { Distance }

// This is above every distance.
const empty = u64.max_value()

// The second half of the nodes are the slots. Before that, node n is the lesser of nodes 2n and
// 2n + 1, and node 0 isn't used.
pub type MinTree { pub readonly size: Size, nodes: List<u64> }
  claim @nodes.size % 2 == 0 and @nodes.size >= 2 * max(@size, 1)
  claim every node in 1..@nodes.size / 2 { is_lesser_child(@nodes, node) }
  claim every node in @nodes.size / 2 + @size..@nodes.size { @nodes[node] == empty }

pub fn MinTree.new(size: Size) -> MinTree {
  claim result.size == size

  // With a power of two, the slots are in order from left to right.
  var width = 1
  while width < size { width *= 2 }
  MinTree { size, nodes: List.filled(2 * width, empty) }
}

pub fn MinTree.set(edit self, slot: Size, distance: Distance?) {
  require slot < @size

  var node = @nodes.size / 2 + slot, least = distance.map(value => u64(value)) else empty
  while node > 0 and @nodes[node] != least {
    // Only this node may be out of date.
    invariant every other in 1..@nodes.size / 2 { other == node or is_lesser_child(@nodes, other) }
    invariant if 0 < node < @nodes.size / 2 { least == min(@nodes[2 * node], @nodes[2 * node + 1]) }
    invariant 0 <= node < @nodes.size / 2 + @size

    @nodes[node] = least
    node /= 2
    least = min(@nodes[2 * node], @nodes[2 * node + 1])
  }
}

pub fn MinTree.get(self, slot: Size) -> Distance? {
  require slot < @size

  Distance.of(@nodes[@nodes.size / 2 + slot])
}

pub fn MinTree.least(self) -> Distance? { Distance.of(@nodes[1]) }

// Returns the first slot that holds no more than a limit.
pub fn MinTree.first_at_most(self, limit: Distance) -> Size? {
  claim if result is some(slot) { @holds_at_most(slot, limit) }

  if @nodes[1] > u64(limit) { none } else { @first_under(1, limit) }
}

// Does the same, but leaves out the slots before `start`.
pub fn MinTree.first_from(self, start: Size, limit: Distance) -> Size? {
  claim if result is some(slot) { @holds_at_most(slot, limit) }

  if start >= @size { return none }
  var node = @nodes.size / 2 + start
  while @nodes[node] > u64(limit) {
    // Climb to a left child, and try its sibling.
    while node % 2 == 1 { node /= 2 }
    if node == 0 { return none }
    node += 1
  }

  @first_under(node, limit)
}

fn MinTree.first_under(self, top: Int, limit: Distance) -> Size {
  proved require 0 < top < @nodes.size and @nodes[top] <= limit
  claim @holds_at_most(result, limit)

  var node = top
  while node < @nodes.size / 2 {
    invariant 0 < node < @nodes.size and @nodes[node] <= u64(limit)

    node = 2 * node + Int(@nodes[2 * node] > u64(limit))
  }

  node - @nodes.size / 2
}

pub spec fn MinTree.holds_at_most(self, slot: Int, limit: Int) -> Bool {
  0 <= slot < @size and @nodes[@nodes.size / 2 + slot] <= limit
}

spec fn is_lesser_child(nodes: [u64], node: Int) -> Bool {
  0 < node < nodes.size / 2 and nodes[node] == min(nodes[2 * node], nodes[2 * node + 1])
}
