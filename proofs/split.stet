// The lemmas and private definitions that the proofs in split.stet use. None of this is compiled.
//
// Callers prove these again, so read proofs/README.md before you edit one.

part of venn

// The lists that a key has been seen in.
spec fn seen_in<K: Key, T: Owned>(sightings: Map<K, Sighting<T>>, key: K) -> [Int] {
  if sightings.get(key) is some(sighting) { sighting.lists } else { [] }
}

// The sightings give each key these lists, and leave out the keys that have none.
spec fn agrees<K: Key, T: Owned>(sightings: Map<K, Sighting<T>>, lists_of: fn(K) -> [Int]) -> Bool {
  every key: K {
    seen_in(sightings, key) == lists_of(key) and sightings.has(key) == (lists_of(key).size > 0)
  }
}

spec fn with_last(lists: [Int], list: Int) -> [Int] {
  if lists.last() == list { lists } else { lists + [list] }
}
