// A patch takes a map back to what it was before some change. It has only the keys that the change
// touched, and one entry for each, however often it was touched.

// `value` is what the patch gives a key, or none if it removes it. `is_present` says whether the
// map has the key until then.
pub data Entry<V: Owned + Copy> { value: V?, is_present: Bool }

pub type MapPatch<K: Key + Owned + Copy, V: Owned + Copy> = Map<K, Entry<V>>

// Whether a key's entry, or its lack of one, takes it from one value to another.
pub spec fn is_right<V: Owned + Copy>(entry: Entry<V>?, now: V?, then: V?) -> Bool {
  match entry {
    some(known) => identical(known.value, then) and known.is_present == (now is not none)
    none => identical(now, then)
  }
}

// Whether the patch takes one map to the other.
pub spec fn leads<K: Key + Owned + Copy, V: Owned + Copy>(
  patch: MapPatch<K, V>,
  now: Map<K, V>,
  then: Map<K, V>,
) -> Bool {
  every key: K { is_right(patch.get(key), now.get(key), then.get(key)) }
}

// Whether two maps have the same entries, in any order.
pub spec fn are_alike<K: Key + Owned + Copy, V: Owned + Copy>(
  one: Map<K, V>,
  other: Map<K, V>,
) -> Bool {
  every key: K { identical(one.get(key), other.get(key)) }
}

// Whether an entry does what a later one and then an earlier one would.
spec fn is_joint<V: Owned + Copy>(joint: Entry<V>?, earlier: Entry<V>?, later: Entry<V>?) -> Bool {
  last = later else return identical(joint, earlier)
  value = (earlier else last).value
  if value is none and not last.is_present { return joint is none }
  joint is some(entry) and identical(entry.value, value) and entry.is_present == last.is_present
}

pub spec fn are_joined<K: Key + Owned + Copy, V: Owned + Copy>(
  joint: MapPatch<K, V>,
  earlier: MapPatch<K, V>,
  later: MapPatch<K, V>,
) -> Bool {
  every key: K { is_joint(joint.get(key), earlier.get(key), later.get(key)) }
}

// Returns the patch that will take back a write to each of these keys.
pub fn before_writing<K: Key + Owned + Copy, V: Owned + Copy>(
  map: Map<K, V>,
  keys: [K],
) -> MapPatch<K, V> {
  saving(map, keys, true)
}

// Returns the patch that will take back the removal of these keys.
pub fn before_removing<K: Key + Owned + Copy, V: Owned + Copy>(
  map: Map<K, V>,
  keys: [K],
) -> MapPatch<K, V> {
  saving(map, keys, false)
}

fn saving<K: Key + Owned + Copy, V: Owned + Copy>(
  map: Map<K, V>,
  keys: [K],
  is_present: Bool,
) -> MapPatch<K, V> {
  claim every key: K {
    identical(
      result.get(key),
      if keys.has(key) { Entry { value: map.get(key), is_present } } else { none },
    )
  }

  var patch = MapPatch<K, V>()
  for key in keys { patch[key] = Entry { value: map.get(key), is_present } }
  patch
}

// What a call does to a map, in which it touches at most one key.
pub type Write<K: Key + Owned + Copy, V: Owned + Copy> = nothing | put(K, V) | remove(K)

// What a key has once the write is made.
pub spec fn Write.value_after(self, map: Map<K, V>, key: K) -> V? {
  match self {
    :put(written, value) if written == key => value
    :remove(removed) if removed == key => none
    else => map.get(key)
  }
}

pub spec fn Write.is_made(self, before: Map<K, V>, after: Map<K, V>) -> Bool {
  (self is not :nothing or identical(after, before))
    and every key: K { identical(after.get(key), @value_after(before, key)) }
}

// Returns the patch that will take back the write.
pub fn Write.before(self, map: Map<K, V>) -> MapPatch<K, V> {
  claim every later: Map<K, V> {
    if @is_made(map, later) { leads(result, later, map) }
  }

  match self {
    :nothing => Map()
    :put(key, _) => before_writing(map, [key])
    :remove(key) => before_removing(map, [key])
  }
}

pub fn Write.make(take self, edit map: Map<K, V>) {
  claim (old self).is_made(old map, map)

  match take self {
    :nothing => {}
    :put(key, value) => map[key] = value
    :remove(key) => _ = map.swap_remove(key)
  }
}

// Has a patch take back a later change too. Nothing is kept of a key that came and went.
pub fn absorb<K: Key + Owned + Copy, V: Owned + Copy>(
  edit patch: MapPatch<K, V>,
  take later: MapPatch<K, V>,
) {
  claim are_joined(patch, old patch, later)

  spec given = later
  var entries = later.into_list()
  for done, (key, entry) in take entries {
    invariant every each: K {
      is_done = given.position(each) is some(i) and i < done
      is_joint(patch.get(each), (old patch).get(each), if is_done { given.get(each) } else { none })
    }

    is_present = entry.is_present
    edit kept = patch.get_or_insert(key, entry)
    kept.is_present = is_present
    if kept.value is none and not is_present { patch.swap_remove(key) }
  }
}

// Applies a patch, and turns it into the one that takes that back. No value is copied.
pub fn exchange<K: Key + Owned + Copy, V: Owned + Copy>(
  edit patch: MapPatch<K, V>,
  edit map: Map<K, V>,
) {
  claim leads(patch, map, old map)
  claim every key: K {
    identical(
      map.get(key),
      if (old patch).get(key) is some(entry) { entry.value } else { (old map).get(key) },
    )
  }

  // If no key goes, none moves.
  claim if every _, entry in old patch { entry.value is not none } {
    every key: K {
      if (old map).has(key) { map.position(key) == (old map).position(key) }
    }
  }

  for key, edit entry in patch {
    invariant every each: K {
      if (old patch).get(each) is some(given) and not _rest.has(each) {
        identical(map.get(each), given.value)
          and is_right(patch.get(each), map.get(each), (old map).get(each))
      } else {
        identical(map.get(each), (old map).get(each))
          and identical(patch.get(each), (old patch).get(each))
      }
    }

    entry = match entry.value.take() {
      some(value) => Entry { value: map.put(key, value), is_present: true }
      none => Entry { value: map.swap_remove(key), is_present: false }
    }
  }
}
