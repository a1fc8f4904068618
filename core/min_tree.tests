type SmallSize = Int where 0 <= it <= 20

test "a tree agrees with a list" (
  size: SmallSize,
  changes: List<(SmallSize, Distance?)>,
  limit: Distance,
) {
  var tree = MinTree(size), slots = List<Distance?>.filled(size, none)
  for (slot, distance) in changes {
    if slot < size {
      tree.set(slot, distance)
      slots[slot] = distance
      expect tree.get(slot) == distance
    }

    expect tree.least() == slots.filter_map(each => each).min()
    expect tree.first_at_most(limit)
      == slots.find_where(each => each is some(held) and held <= limit)
    for start in 0..=size {
      found = slots[start..].find_where(each => each is some(held) and held <= limit)
      expect tree.first_from(start, limit) == found.map(offset => start + offset)
    }
  }
}
