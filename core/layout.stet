// Which item is at each place. The code never stores this, but the proofs are written in it.

import ./chunk { capacity }
import ./places { Move, Place, index_of, place_of, slot_of, stride }

// Has the rank of each chunk's slot 0, and then the number of items. The items that have left the
// first chunk have ranks below 0.
pub spec type Layout { bases: List<Int> }
  claim 1 <= @count() <= 1 << 48
  claim @base(0) == 0 or @base(0) < 0 < @base(1)
  claim every d in 0..=@count() {
    every c in 0..d { @base(c) <= @base(d) <= @base(c) + capacity * (d - c) }
  }

pub spec fn Layout.count(self) -> Int { @bases.size - 1 }

pub spec fn Layout.base(self, index: Int) -> Int {
  opaque

  @bases.get(index) else 0
}

pub spec fn Layout.size(self) -> Int { @base(@count()) }
pub spec fn Layout.end_of(self, index: Int) -> Int { @base(index + 1) - @base(index) }

pub spec fn Layout.entrance(self) -> Place { (@count() - 1) * stride + @end_of(@count() - 1) }

// Whether a place is an item's, that of one that has left, or the entrance.
pub spec fn Layout.has(self, place: Int) -> Bool {
  opaque

  index = place / stride
  place >= 0
    and index < @count()
    and place % stride < @end_of(index) + if index + 1 == @count() { 1 } else { 0 }
}

pub spec fn Layout.rank(self, place: Int) -> Int {
  opaque

  @base(place / stride) + place % stride
}

pub spec fn Layout.is_at(self, place: Int, rank: Int) -> Bool {
  @has(place) and @rank(place) == rank
}

// Whether a place is that of an item that's on the lane.
pub spec fn Layout.has_item(self, place: Int) -> Bool {
  @has(place) and 0 <= @rank(place) < @size()
}

// Whether every chunk but this one has an item. A row keeps its chunks so, between its steps.
pub spec fn Layout.is_packed_but(self, index: Int) -> Bool {
  every d in 0..=@count() {
    every c in 0..d { @base(c) < @base(d) or (c == index and d == index + 1) }
  }
}

pub spec fn Layout.is_packed(self) -> Bool {
  @is_packed_but(if @count() == 1 { 0 } else { -1 })
}

// The chunk that has an item.
pub spec fn Layout.index_for(self, rank: Int) -> Int {
  opaque

  claim if 0 <= rank < @size() {
    0 <= result < @count() and @base(result) <= rank < @base(result + 1)
  }

  for index in 0..@count() {
    invariant rank < 0 or @base(index) <= rank

    if rank < @base(index + 1) { return index }
  }

  0
}

pub proof fn places_are_in_order(layout: Layout, place: Int, other: Int) {
  about layout.rank(place), layout.rank(other)
  claim if layout.has(place) and layout.has(other) {
    (place < other) == (layout.rank(place) < layout.rank(other))
  }
}

pub proof fn place_is_in_its_chunk(layout: Layout, place: Int, index: Int) {
  about layout.rank(place), layout.base(index)
  claim if layout.has(place) and 0 <= index < layout.count() {
    (index <= place / stride) == (layout.base(index) <= layout.rank(place))
  }
}

pub proof fn place_is_in_range(layout: Layout, place: Int) {
  about layout.has(place)
  claim if layout.has(place) {
    0 <= place < stride * layout.count()
      and place % stride <= capacity
      and layout.base(0) <= layout.rank(place) <= layout.size()
  }
}

// Each way that a layout can change has a test, and a function that makes the new one.

pub spec fn Layout.empty() -> Layout {
  opaque

  claim result.count() == 1 and result.base(0) == 0 and result.base(1) == 0

  Layout { bases: [0, 0] }
}

// Whether the chunks from an index on have had their ranks raised by an amount.
pub spec fn Layout.has_raised(self, before: Layout, index: Int, amount: Int) -> Bool {
  @count() == before.count() and every c in 0..=@count() {
    @base(c) == before.base(c) + if c >= index { amount } else { 0 }
  }
}

pub spec fn Layout.raised(self, index: Int, amount: Int) -> Layout {
  opaque

  require 0 <= index <= @count()
  require if index == 0 {
    amount <= 0 and @base(1) + amount > 0
  } else {
    0 <= @end_of(index - 1) + amount <= capacity and (index > 1 or amount >= 0 or @base(0) == 0)
  }

  claim result.has_raised(self, index, amount)

  Layout {
    bases: range_list(0, @count() + 1).map(c => @base(c) + if c >= index { amount } else { 0 }),
  }
}

pub spec fn Layout.has_shifted(self, before: Layout) -> Bool {
  @count() == before.count() and every c in 0..=@count() {
    @base(c) == if c == 0 { 0 } else { before.base(c) }
  }
}

pub spec fn Layout.shifted(self) -> Layout {
  opaque

  claim result.has_shifted(self)

  Layout { bases: range_list(0, @count() + 1).map(c => if c == 0 { 0 } else { @base(c) }) }
}

pub spec fn Layout.has_split(self, before: Layout, index: Int, slot: Int) -> Bool {
  @count() == before.count() + 1
    and @base(index + 1) == before.base(index) + slot
    and every c in 0..=@count() {
      c == index + 1 or @base(c) == before.base(if c <= index { c } else { c - 1 })
    }
}

pub spec fn Layout.can_split(self, index: Int, slot: Int) -> Bool {
  0 <= index < @count()
    and 0 < slot <= @end_of(index)
    and @base(index) + slot > 0
    and (slot < @end_of(index) or index + 1 == @count())
}

pub spec fn Layout.split(self, index: Int, slot: Int) -> Layout {
  opaque

  require @can_split(index, slot), @count() < 1 << 48
  claim result.has_split(self, index, slot)

  Layout {
    bases: range_list(0, @count() + 2).map(c => {
      if c == index + 1 {
        @base(index) + slot
      } else {
        @base(if c <= index { c } else { c - 1 })
      }
    }),
  }
}

pub spec fn Layout.has_joined(self, before: Layout, index: Int) -> Bool {
  @count() == before.count() - 1 and every c in 0..=@count() {
    @base(c) == before.base(if c <= index { c } else { c + 1 })
  }
}

pub spec fn Layout.can_join(self, index: Int) -> Bool {
  0 <= index < @count() - 1 and @base(index + 2) - @base(index) <= capacity
}

pub spec fn Layout.joined(self, index: Int) -> Layout {
  opaque

  require @can_join(index)
  claim result.has_joined(self, index)

  Layout { bases: range_list(0, @count()).map(c => @base(if c <= index { c } else { c + 1 })) }
}

// Whether a move takes every item that's still stored to the place that has its rank.
pub spec fn Layout.keeps_ranks(self, before: Layout, move: Move) -> Bool {
  move is not :inserted(_) and @size() == before.size() and every place: Int {
    if before.has(place) and before.rank(place) >= @base(0) {
      @is_at(move.new_place(place), before.rank(place))
    }
  }
}

pub proof fn shift_keeps_ranks(before: Layout, after: Layout, count: Size) {
  require after.has_shifted(before), count == -before.base(0)
  claim after.keeps_ranks(before, :shifted(count))
  claim if before.is_packed() { after.is_packed() }
}

pub proof fn split_keeps_ranks(before: Layout, after: Layout, index: Size, slot: Size) {
  require before.can_split(index, slot), after.has_split(before, index, slot)
  claim after.keeps_ranks(before, :split(index * stride + slot))
  claim if before.is_packed() {
    after.is_packed_but(index + 1) and (slot == before.end_of(index) or after.is_packed())
  }
}

pub proof fn join_keeps_ranks(before: Layout, after: Layout, index: Size, end: Size) {
  require before.can_join(index), after.has_joined(before, index), end == before.end_of(index)
  claim after.keeps_ranks(before, :joined(index * stride + end))
  claim if before.is_packed_but(index) or before.is_packed_but(index + 1) { after.is_packed() }
}

// Whether the items from a place on have new places with ranks that are one higher.
pub spec fn Layout.has_gained(self, before: Layout, at: Place) -> Bool {
  rank = before.rank(at)
  before.has(at) and @is_at(at, rank) and every place: Int {
    if before.has(place) {
      @is_at(
        Move.inserted(at).new_place(place),
        before.rank(place) + if place >= at { 1 } else { 0 },
      )
    }
  }
}

pub proof fn insertion_raises_ranks(before: Layout, after: Layout, at: Place) {
  require before.has(at), after.has_raised(before, index_of(at) + 1, 1)
  claim after.has_gained(before, at)
  claim if before.is_packed_but(index_of(at)) { after.is_packed() }
}

// Whether the items behind a place have new places with ranks that are one lower.
pub spec fn Layout.has_lost(self, before: Layout, at: Place, next: Place) -> Bool {
  before.has_item(at) and every place: Int {
    if before.has(place) {
      @is_at(
        Move.removed(at, next).new_place(place),
        before.rank(place) - if place > at { 1 } else { 0 },
      )
    }
  }
}

pub proof fn removal_lowers_ranks(before: Layout, after: Layout, at: Place, behind: Place) {
  require before.has_item(at), before.is_at(behind, before.rank(at) + 1), before.is_packed()
  require after.has_raised(before, index_of(at) + 1, -1)
  claim after.has_lost(before, at, if index_of(behind) == index_of(at) { at } else { behind })
  claim after.is_packed_but(index_of(at))
}

pub proof fn departure_lowers_ranks(before: Layout, after: Layout) {
  require after.has_raised(before, 0, -1)
  claim every place: Int {
    if before.has(place) { after.is_at(place, before.rank(place) - 1) }
  }

  claim if before.is_packed() { after.is_packed() }
}
