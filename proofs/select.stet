// The lemmas and private definitions that the proofs in select.stet use. None of this is compiled.
//
// Callers prove these again, so read proofs/README.md before you edit one.

part of venn

// The places in `chosen` that have one of these lists.
spec fn places_in(chosen: [Int], lists: [Int]) -> [Int] {
  claim (result.size > 0) == any list in chosen { lists.has(list) }

  last = chosen.last() else return []
  places_in(chosen[..chosen.size - 1], lists) + if lists.has(last) { [chosen.size - 1] } else { [] }
}

// The same keys, each taken from `known`.
spec fn looked_up<K: Exact + Equal>(keys: [K], known: [K]) -> [K] {
  require every key in keys { known.has(key) }

  claim result == keys

  keys.map(key => known[known.find_where(each => each == key) else 0])
}

// A key's lists in the new diagram are the places of the lists that it had.
proof fn places_of_key<K: Exact + Equal>(source: [List<K>], chosen: [Int], key: K) {
  require all_exist(chosen, source.size)
  claim lists_with(picked(source, chosen), key) == places_in(chosen, lists_with(source, key))

  if chosen.size > 0 { places_of_key(source, chosen[..chosen.size - 1], key) }
}

proof fn filter_one_more<K: Exact + Equal>(keys: [K], done: Int, test: fn(K) -> Bool) {
  require 0 <= done < keys.size, keys.all_distinct(key => key)
  claim keys[..done + 1].filter(test)
    == keys[..done].filter(test) + if test(keys[done]) { [keys[done]] } else { [] }
  claim not keys[..done].filter(test).has(keys[done])
}

// Whether this has room for each region, and if it's sparse, stores just those that have a place.
spec fn has_right_shape(places: Places, region_count: Int) -> Bool {
  match places {
    :sparse(by_region, blank) => blank.size == 0
      and every at, each in by_region { at < region_count and each.size > 0 }
    :dense(by_region) => by_region.size == region_count
  }
}

// Whether these are each region's places in `chosen`.
spec fn Venn.has_places(self, places: Places, chosen: [Int]) -> Bool {
  has_right_shape(places, @regions.size)
    and every at, region in @regions { places.value(at) == places_in(chosen, region.lists) }
}

// The keys of the regions that have a place are those that are on a chosen list.
proof fn chosen_keys<K: Key + Copy + Owned, T: Copy + Owned>(
  venn: Venn<K, T>,
  chosen: [Int],
  regions: [Int],
) {
  require every at, region in venn.regions {
    regions.has(at) == (places_in(chosen, region.lists).size > 0)
  }

  claim venn.keys_in(regions) == venn.all_keys().filter(key => venn.is_on_any(chosen, key))
  claim venn.keys_in(regions).all_distinct(key => key)

  keys_by_regions(venn, regions, lists => places_in(chosen, lists).size > 0)
  filter_keeps_distinct(venn.all_keys(), key => venn.is_in(regions, key))
}

// Whether each sighting has its key's item, and the new numbers of its key's lists.
spec fn Venn.are_right(self, sightings: Map<K, Sighting<T>>, chosen: [Int]) -> Bool {
  require all_exist(chosen, @list_count)

  (every key, sighting in sightings { sighting.lists == lists_with(picked(@source, chosen), key) })
    and every key, sighting in sightings {
      @members.get(key) is some(member) and identical(sighting.item, member.item)
    }
}
