// A patch takes a map back to what it was before some change. It has only the keys that the change
// touched, and one entry for each, however often it was touched.

// `value` is what the patch gives a key, or none if it removes it. `is_present` says whether the
// map has the key until then.
pub data Entry<V: Owned + Copy> { value: V?, is_present: Bool }

pub type MapPatch<K: Key + Owned + Copy, V: Owned + Copy> = Map<K, Entry<V>>

// Returns the patch that will take back a write to each of these keys.
pub fn before_writing<K: Key + Owned + Copy, V: Owned + Copy>(
  map: Map<K, V>,
  keys: [K],
) -> MapPatch<K, V> {
  saving(map, keys, true)
}

// Returns the patch that will take back the removal of these keys.
pub fn before_removing<K: Key + Owned + Copy, V: Owned + Copy>(
  map: Map<K, V>,
  keys: [K],
) -> MapPatch<K, V> {
  saving(map, keys, false)
}

fn saving<K: Key + Owned + Copy, V: Owned + Copy>(
  map: Map<K, V>,
  keys: [K],
  is_present: Bool,
) -> MapPatch<K, V> {
  var patch = MapPatch<K, V>()
  for key in keys { patch[key] = Entry { value: map.get(key), is_present } }
  patch
}

// Has a patch take back a later change too. Nothing is kept of a key that came and went.
pub fn absorb<K: Key + Owned + Copy, V: Owned + Copy>(
  edit patch: MapPatch<K, V>,
  take later: MapPatch<K, V>,
) {
  for (key, entry) in take later.into_list() {
    is_present = entry.is_present
    edit kept = patch.get_or_insert(key, entry)
    kept.is_present = is_present
    if kept.value is none and not is_present { patch.swap_remove(key) }
  }
}

// Applies a patch, and turns it into the one that takes that back. No value is copied.
pub fn exchange<K: Key + Owned + Copy, V: Owned + Copy>(
  edit patch: MapPatch<K, V>,
  edit map: Map<K, V>,
) {
  for key, edit entry in patch {
    entry = match entry.value.take() {
      some(value) => Entry { value: map.put(key, value), is_present: true }
      none => Entry { value: map.swap_remove(key), is_present: false }
    }
  }
}
