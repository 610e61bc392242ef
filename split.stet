// Builds a diagram: it notes the lists that each key is seen in, and then groups the keys by those.
// `select` uses the second step too.

part of venn

// Groups the items' keys by the lists that they're in. It calls `key_of` once for each item, and
// passes on its failure.
pub fn split<K: Key + Copy + Owned, T: Copy + Owned, E>(
  lists: [List<T>],
  key_of: fn(T) -> K fails E,
) -> Venn<K, T> fails E {
  claim never panics
  claim terminates

  // This only says something where the key function can fail, as it can in proved.stet.
  claim succeeds == every items in lists {
    every item in items { key_of(item) succeeds }
  }

  claim if succeeds {
    result.source == lists.map(items => items.map(item => key_of(item)))
  }

  // The keys are in the order in which they first appear.
  claim if succeeds { result.all_keys() == distinct(joined(result.source)) }

  claim if succeeds {
    every key: K {
      if result.item(key) is some(item) { key_of(item) == key }
    }
  }

  // The item for a key is the first that has it.
  claim if succeeds {
    every key: K {
      if result.item(key) is some(item) {
        is_first(item, key, joined(lists), joined(result.source))
      }
    }
  }

  var sightings = Map<K, Sighting<T>>()
  spec var source = List<List<K>>()
  for list, items in lists {
    invariant source == lists[..list].map(items => items.map(item => key_of(item)))

    // Each sighting holds an item that has its key.
    invariant every key, sighting in sightings { key_of(sighting.item) == key }

    // It also names exactly those of the lists read so far that have the key.
    invariant agrees(sightings, key => lists_with(source, key))

    // The keys are in the order in which they first appeared, each with its first item.
    invariant sightings.keys() == distinct(joined(source))
    invariant joined(source).size == joined(lists[..list]).size
    invariant every key, sighting in sightings {
      is_first(sighting.item, key, joined(lists[..list]), joined(source))
    }

    spec var keys = List<K>()
    for at, item in items {
      invariant keys == items[..at].map(each => key_of(each))
      invariant sightings.keys() == distinct(joined(source) + keys)
      invariant every key, sighting in sightings {
        is_first(sighting.item, key, joined(lists[..list]) + items[..at], joined(source) + keys)
      }

      invariant every key, sighting in sightings { key_of(sighting.item) == key }
      invariant agrees(
        sightings,
        key => lists_with(source, key) + if keys.has(key) { [list] } else { [] },
      )

      key = key_of(item)
      proof distinct_with(joined(source) + keys, key)
      spec keys = keys + [key]
      note_sighting(edit sightings, key, item, list)
    }

    spec source = source + [keys]
  }

  group(sightings, lists.size, proof_only(source))
}

// The first item that had some key, and the lists that the key has been seen in so far.
type Sighting<T: Owned> { item: T, lists: List<Size> }

fn note_sighting<K: Key + Copy + Owned, T: Copy + Owned>(
  edit sightings: Map<K, Sighting<T>>,
  take key: K,
  item: T,
  list: Size,
) {
  claim seen_in(sightings, old key) == with_last(seen_in(old sightings, old key), list)
  claim every other: K {
    other == old key or seen_in(sightings, other) == seen_in(old sightings, other)
  }

  claim every other: K {
    sightings.has(other) == (other == old key or (old sightings).has(other))
  }

  claim sightings.keys()
    == (old sightings).keys() + if (old sightings).has(old key) { [] } else { [old key] }

  if edit sightings.get(key) is some(sighting) {
    // The lists are read in order, so a repeat finds its own list at the end.
    if sighting.lists.last() != list { sighting.lists.push(list) }
  } else {
    sightings.put(key, Sighting { item, lists: [list] })
  }
}

// Puts each key in the region for its lists, which is made when its first key turns up.
fn group<K: Key + Copy + Owned, T: Copy + Owned>(
  take sightings: Map<K, Sighting<T>>,
  list_count: Size,
  source: ProofOnly<List<List<K>>>,
) -> Venn<K, T> {
  proved require source.size == list_count and agrees(sightings, known => lists_with(source, known))
  proved require every keys in source {
    every key in keys { sightings.keys().has(key) }
  }

  claim result.source == source
  claim result.members.keys() == (old sightings).keys()
  claim every key, member in result.members {
    (old sightings).get(key) is some(sighting) and identical(member.item, sighting.item)
  }

  var regions = List<Region<K>>(), members = Map<K, Member<T>>()
  var positions = Map<List<Size>, Size>()
  for at, (key, sighting) in take sightings.into_list() {
    invariant members.keys() == (old sightings).keys()[..at]
    invariant every known, member in members {
      (old sightings).get(known) is some(seen) and identical(member.item, seen.item)
    }

    invariant every lists, position in positions {
      position < regions.size and regions[position].lists == lists
    }

    invariant every position, region in regions { positions.get(region.lists) == position }
    invariant regions.map(region => region.lists)
      == distinct(members.keys().map(known => lists_with(source, known)))
    invariant every known, member in members {
      member.region < regions.size and regions[member.region].lists == lists_with(source, known)
    }

    invariant every region in regions {
      region.keys.size > 0
        and region.keys == members.keys().filter(known => lists_with(source, known) == region.lists)
    }

    spec before = members.keys()
    spec added = key
    spec combinations = regions.map(each => each.lists)
    proof distinct_with(before.map(known => lists_with(source, known)), lists_with(source, key))
    prove sighting.lists == lists_with(source, key)
    prove not members.has(key)
    region = positions.get_or_insert(sighting.lists, regions.size)
    prove if region == regions.size {
      every known in before { lists_with(source, known) != sighting.lists }
    }

    prove if region == regions.size {
      before.filter(known => lists_with(source, known) == sighting.lists).size == 0
    }

    if region == regions.size { regions.push(Region { lists: sighting.lists, keys: [] }) }
    regions[region].keys.push(key)
    members.put(key, Member { item: sighting.item, region })
    prove members.keys() == before + [added]
    prove regions.map(each => each.lists)
      == combinations
        + if combinations.has(lists_with(source, added)) { [] } else { [lists_with(source, added)] }
    prove every position, each in regions {
      (position == region) == (each.lists == lists_with(source, added))
    }

    prove every position, each in regions {
      each.keys
        == before.filter(known => lists_with(source, known) == each.lists)
          + if position == region { [added] } else { [] }
    }
  }

  Venn { list_count, members, involving: index_by_list(regions, list_count), regions, source }
}

fn index_by_list<K: Key + Owned>(regions: [Region<K>], list_count: Size) -> List<List<Size>> {
  claim result.size == list_count
  claim every list, positions in result { positions == regions_with(regions, list) }

  var involving = List.filled(list_count, List<Size>())
  for at, region in regions {
    for done, list in region.lists {
      invariant every other, positions in involving {
        positions
          == regions_with(regions[..at], other)
            + if region.lists[..done].has(other) { [at] } else { [] }
      }

      involving[list].push(at)
    }
  }

  involving
}

// The claims above are written in terms of these definitions, which are never compiled.

// The lists, one after another.
pub spec fn joined<T: Exact>(lists: [List<T>]) -> [T] { lists.flat_map(items => items) }

// Whether `item` is the first of the items to have this key, where `keys` has each one's key.
pub spec fn is_first<K: Exact + Equal, T: Exact>(item: T, key: K, items: [T], keys: [K]) -> Bool {
  keys.find_where(each => each == key) is some(at)
    and at < items.size
    and identical(items[at], item)
}
