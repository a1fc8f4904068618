import ./chunk { is_sound_chunk }

// Whether each chunk is sound, none is empty unless it's the only one, and the size is right.
pub fn is_sound_store<T: Owned>(store: Store<T>) -> Bool {
  var count = 0
  for index in 0..store.chunks.size() {
    chunk = store.chunk(index)
    first = if index == 0 { store.first } else { 0 }
    if not is_sound_chunk(chunk, first) or (chunk.end == first and store.chunks.size() > 1) {
      return false
    }

    count += chunk.end - first
  }

  count == store.size and (store.size == 0 or store.chunk(0).gap(store.first) == 0)
}
