// Where a lane's items are. The code never stores this, but the proofs are written in it.
//
// An item's rank counts from the exit, so rank 0 is the nearest to it. One past the last item
// stands for the entrance, whose front is at 0 except in the middle of an advance.

// The gap ahead of an item lies between its front and its top. So an item's rear is the next one's
// top, and the first top is the exit.
pub spec type Line { tops: List<Int>, fronts: List<Int> }
  claim @tops.size == @fronts.size >= 1
  claim every i in 0..=@size() { 0 <= @front(i) <= @top(i) }
  claim every j in 0..=@size() {
    every i in 0..j { @top(j) < @front(i) }
  }

pub spec fn Line.size(self) -> Int { @fronts.size - 1 }

pub spec fn Line.top(self, rank: Int) -> Int {
  opaque

  @tops.get(rank) else 0
}

pub spec fn Line.front(self, rank: Int) -> Int {
  opaque

  @fronts.get(rank) else 0
}

pub spec fn Line.rear(self, rank: Int) -> Int { @top(rank + 1) }
pub spec fn Line.gap(self, rank: Int) -> Int { @top(rank) - @front(rank) }
pub spec fn Line.length_of(self, rank: Int) -> Int { @front(rank) - @rear(rank) }

pub spec fn Line.has_same_lengths(self, before: Line) -> Bool {
  @size() == before.size() and @top(0) == before.top(0) and every i in 1..=@size() {
    @front(i - 1) - @top(i) == before.front(i - 1) - before.top(i)
  }
}

// Whether the only change is that the items from a rank on have moved by a distance.
pub spec fn Line.has_moved(self, before: Line, rank: Int, distance: Int) -> Bool {
  @size() == before.size()
    and (every i in 0..=@size() {
      @front(i) == before.front(i) + if i >= rank { distance } else { 0 }
    })
    and every i in 0..=@size() {
      @top(i) == before.top(i) + if i > rank { distance } else { 0 }
    }
}

// Whether the only change is a new item with this rank.
pub spec fn Line.has_gained(self, before: Line, rank: Int) -> Bool {
  @size() == before.size() + 1
    and 0 <= rank < @size()
    and before.gap(rank) > 0
    and (every i in 0..=@size() {
      i == rank or @front(i) == before.front(if i < rank { i } else { i - 1 })
    })
    and every i in 0..=@size() {
      i == rank + 1 or @top(i) == before.top(if i <= rank { i } else { i - 1 })
    }
}

// Whether the only change is that the items from a rank on, and so many of them, have gone.
pub spec fn Line.has_lost(self, before: Line, rank: Int, count: Int) -> Bool {
  @size() == before.size() - count
    and (every i in 0..=@size() {
      @front(i) == before.front(if i < rank { i } else { i + count })
    })
    and every i in 0..=@size() {
      @top(i) == before.top(if i <= rank { i } else { i + count })
    }
}

pub spec fn Line.empty(length: Int) -> Line {
  opaque

  require length >= 0
  claim result.size() == 0 and result.top(0) == length and result.front(0) == 0

  Line { tops: [length], fronts: [0] }
}

pub spec fn Line.moved(self, rank: Int, distance: Int) -> Line {
  opaque

  require 0 <= rank <= @size(), -@front(@size()) <= distance <= @gap(rank)
  claim result.has_moved(self, rank, distance)

  ranks = range_list(0, @size() + 1)
  Line {
    tops: ranks.map(i => @top(i) + if i > rank { distance } else { 0 }),
    fronts: ranks.map(i => @front(i) + if i >= rank { distance } else { 0 }),
  }
}

pub spec fn Line.with_item(self, rank: Int, start: Int, end: Int) -> Line {
  opaque

  require 0 <= rank <= @size(), @front(rank) <= start < end <= @top(rank)
  claim result.has_gained(self, rank) and result.rear(rank) == start and result.front(rank) == end

  ranks = range_list(0, @size() + 2)
  Line {
    tops: ranks.map(i => if i == rank + 1 {
      start
    } else {
      @top(if i <= rank { i } else { i - 1 })
    }),
    fronts: ranks.map(i => if i == rank {
      end
    } else {
      @front(if i < rank { i } else { i - 1 })
    }),
  }
}

pub spec fn Line.without(self, rank: Int) -> Line {
  opaque

  require 0 <= rank < @size()
  claim result.has_lost(self, rank, 1)

  ranks = range_list(0, @size())
  Line {
    tops: ranks.map(i => @top(if i <= rank { i } else { i + 1 })),
    fronts: ranks.map(i => @front(if i < rank { i } else { i + 1 })),
  }
}
