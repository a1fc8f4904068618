// Whether the items are in the slots from this one to `end`, and those before it take no space.
pub fn is_sound_chunk<T: Owned>(chunk: Chunk<T>, first: Size) -> Bool {
  if not first <= chunk.end <= capacity { return false }
  for slot, value in chunk.values {
    if (value is not none) != (first <= slot < chunk.end) { return false }
    (gap, length) = (chunk.number(2 * slot), chunk.number(2 * slot + 1))
    if chunk.is_sealed and slot < chunk.end and gap > 0 { return false }
    if slot < first and (gap, length) != (0, 0) { return false }
    if first <= slot < chunk.end and (gap < 0 or length < 1) { return false }
  }

  true
}
