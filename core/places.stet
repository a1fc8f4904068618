// Where items are stored, and how an edit changes that.

import ./chunk { capacity }

// A chunk's index and a slot in one number. Places are in the items' order, beginning with the
// nearest to the exit. The slot after the last item's stands for the entrance.
pub type Place = Size

// The next power of two above `capacity`, since a slot can be that when it stands for the entrance.
pub const stride = 1 << u64(capacity).bit_width()

pub inline fn place_of(index: Size, slot: Size) -> Place {
  proved require index <= 1 << 48 and slot < stride

  index * stride + slot
}

pub inline fn index_of(place: Place) -> Size { place / stride }
pub inline fn slot_of(place: Place) -> Size { place % stride }

// An edit that gives some items new places.
pub type Move =
  // The first chunk lost this many vacant slots from its start.
  | shifted(Size)
  // The items from this place to the end of its chunk went to a new chunk behind it.
  | split(Place)
  // The chunk that ended at this place took in the items of the next.
  | joined(Place)
  // An item was put at this place.
  | inserted(Place)
  // The item at the first place was taken out, and the one that was behind it is now at the second.
  | removed(Place, Place)

// Returns the new place of an item, or of the one behind it if it was removed.
pub inline fn Move.follow(self, place: Place) -> Place {
  proved require is_place(@new_place(place))
  claim result == @new_place(place)

  index = index_of(place)
  match self {
    :shifted(count) => if index == 0 { place - count } else { place }
    :split(at) if place < at => place
    :split(at) => place + stride - if index == index_of(at) { slot_of(at) } else { 0 }
    :joined(at) if index <= index_of(at) => place
    :joined(at) => place - stride + if index == index_of(at) + 1 { slot_of(at) } else { 0 }
    :inserted(at) => place + Int((place >= at) & (index == index_of(at)))
    :removed(at, next) if place == at => next
    :removed(at, _) => place - Int((place > at) & (index == index_of(at)))
  }
}

// Does the same for the end of a run of items. One that's put right behind the run isn't in it.
pub inline fn Move.follow_end(self, end: Place) -> Place {
  proved require is_place(@new_end(end))
  claim result == @new_end(end)

  if self is :inserted(at) and end == at { end } else { @follow(end) }
}

// Returns the first chunk whose items may have moved.
pub inline fn Move.first_index(self) -> Size {
  match self {
    :shifted(_) => 0
    :split(at) | :joined(at) | :inserted(at) | :removed(at, _) => index_of(at)
  }
}

pub inline fn Move.is_within_a_chunk(self) -> Bool { self is not :split(_) | :joined(_) }

// The same in exact numbers, for the claims.

// A `proved require` uses this in place of `index_of`. One that calls ordinary code may be proved
// here, and still stop the release of a program that imports the lane. slow/programs.sh checks for
// that.
pub spec fn chunk_of(place: Int) -> Int { place / stride }

pub spec fn is_place(number: Int) -> Bool { 0 <= number < stride << 48 }

// Whether a place is the next in its chunk after another, or else the first in the next chunk.
pub spec fn is_next(next: Int, place: Int) -> Bool {
  next == place + 1 or next == (place / stride + 1) * stride
}

pub spec fn Move.new_place(self, place: Int) -> Int {
  opaque

  index = place / stride
  match self {
    :shifted(count) => if index == 0 { place - count } else { place }
    :split(at) if place < at => place
    :split(at) => place + stride - if index == at / stride { at % stride } else { 0 }
    :joined(at) if index <= at / stride => place
    :joined(at) => place - stride + if index == at / stride + 1 { at % stride } else { 0 }
    :inserted(at) => if place >= at and index == at / stride { place + 1 } else { place }
    :removed(at, next) if place == at => next
    :removed(at, _) => if place > at and index == at / stride { place - 1 } else { place }
  }
}

pub spec fn Move.new_end(self, end: Int) -> Int {
  if self is :inserted(at) and end == at { end } else { @new_place(end) }
}

pub proof fn other_chunks_stay(move: Move, place: Place) {
  claim if index_of(place) < move.first_index()
      or (index_of(place) > move.first_index() and move.is_within_a_chunk()) {
    move.new_place(place) == place
  }
}
