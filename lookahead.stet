// What a network asks of its lanes.

part of lane

// Returns the length of the item whose front touches the exit, if there is one.
internal fn Lane.length_at_exit(self) -> Length? {
  claim (result is not none) == (@size() > 0 and @end_of(0) == @length())
  claim if result is some(length) { length == @end_of(0) - @start_of(0) }

  if @size() > 0 and @row.store.lead == 0 { @row.store.first_length() } else { none }
}

// Returns the refusal that `insert` would fail with, if it would.
internal fn Lane.refusal(self, start: Int, length: Length) -> Refusal? {
  claim (result is none) == @is_free(start, start + length)
  claim if result is some(reason) { @is_refused_as(reason, start, start + length) }

  _ = @gap_for(start, length) catch reason { return reason }
  none
}
