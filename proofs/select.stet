// The lemmas and private definitions that the proofs in select.stet and select_tables.stet use.
// None of this is compiled.
//
// Callers prove these again, so read proofs/README.md before you edit one.

part of venn

// The places in `chosen` that have one of these lists.
spec fn places_in(chosen: [Int], lists: [Int]) -> [Int] {
  claim (result.size > 0) == any list in chosen { lists.has(list) }

  last = chosen.last() else return []
  places_in(chosen[..chosen.size - 1], lists) + if lists.has(last) { [chosen.size - 1] } else { [] }
}

// The same keys, each taken from `known`.
spec fn looked_up<K: Exact + Equal>(keys: [K], known: [K]) -> [K] {
  require every key in keys { known.has(key) }

  claim result == keys

  keys.map(key => known[known.find_where(each => each == key) else 0])
}

// A key's lists in the new diagram are the places of the lists that it had.
proof fn places_of_key<K: Exact + Equal>(source: [List<K>], chosen: [Int], key: K) {
  require all_exist(chosen, source.size)
  claim lists_with(picked(source, chosen), key) == places_in(chosen, lists_with(source, key))

  if chosen.size > 0 { places_of_key(source, chosen[..chosen.size - 1], key) }
}

proof fn filter_one_more<K: Exact + Equal>(keys: [K], done: Int, test: fn(K) -> Bool) {
  require 0 <= done < keys.size, keys.all_distinct(key => key)
  claim keys[..done + 1].filter(test)
    == keys[..done].filter(test) + if test(keys[done]) { [keys[done]] } else { [] }
  claim not keys[..done].filter(test).has(keys[done])
}

// Whether there's room for each list.
spec fn Named.fits(self, list_count: Int) -> Bool {
  if self is :dense(is_named) { is_named.size == list_count } else { true }
}

spec fn Named.has(self, list: Size) -> Bool {
  match self {
    :sparse(lists) => lists.has(list)
    :dense(is_named) => list < is_named.size and is_named[list]
  }
}

// Whether there's room for each region, or else only those that have a place are stored.
spec fn Places.fits(self, region_count: Int) -> Bool {
  match self {
    :sparse(by_region) => every at, places in by_region { at < region_count and places.size > 0 }
    :dense(by_region) => by_region.size == region_count
  }
}

spec fn Places.of(self, region: Size) -> [Int] {
  match self {
    :sparse(by_region) => if by_region.get(region) is some(places) { places } else { [] }
    :dense(by_region) => if region < by_region.size { by_region[region] } else { [] }
  }
}

// Whether these are each region's places in `chosen`.
spec fn Venn.has_places(self, places: Places, chosen: [Int]) -> Bool {
  places.fits(@regions.size)
    and every at, region in @regions { places.of(at) == places_in(chosen, region.lists) }
}

// The keys of the regions that have a place are those that are on a chosen list.
proof fn chosen_keys<K: Key + Copy + Owned, T: Copy + Owned>(
  venn: Venn<K, T>,
  chosen: [Int],
  regions: [Int],
) {
  require every at, region in venn.regions {
    regions.has(at) == (places_in(chosen, region.lists).size > 0)
  }

  claim venn.keys_in(regions) == venn.all_keys().filter(key => venn.is_on_any(chosen, key))
  claim venn.keys_in(regions).all_distinct(key => key)

  keys_by_regions(venn, regions, lists => places_in(chosen, lists).size > 0)
  filter_keeps_distinct(venn.all_keys(), key => venn.is_in(regions, key))
}

// Whether each sighting has its key's item, and the new numbers of its key's lists.
spec fn Venn.are_right(self, sightings: Map<K, Sighting<T>>, chosen: [Int]) -> Bool {
  require all_exist(chosen, @list_count)

  (every key, sighting in sightings { sighting.lists == lists_with(picked(@source, chosen), key) })
    and every key, sighting in sightings {
      @members.get(key) is some(member) and identical(sighting.item, member.item)
    }
}

// A key that has no sighting is on no list of the new diagram.
proof fn agrees_with_choice<K: Key + Copy + Owned, T: Copy + Owned>(
  venn: Venn<K, T>,
  sightings: Map<K, Sighting<T>>,
  chosen: [Int],
) {
  require all_exist(chosen, venn.list_count), venn.are_right(sightings, chosen)
  require sightings.keys() == venn.all_keys().filter(key => venn.is_on_any(chosen, key))

  spec source = picked(venn.source, chosen)

  claim agrees(sightings, key => lists_with(source, key))

  prove every key: K { sightings.has(key) == (lists_with(source, key).size > 0) } by {
    places_of_key(venn.source, chosen, key)
    prove sightings.has(key) == sightings.keys().has(key)
    prove sightings.has(key) == venn.is_on_any(chosen, key)
  }
}
