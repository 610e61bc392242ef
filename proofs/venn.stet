// The lemmas and private definitions that the proofs in venn.stet use. None of this is compiled.

part of venn

// The lists that a key has been seen in.
spec fn seen_in<K: Key, T: Owned>(sightings: Map<K, Sighting<T>>, key: K) -> [Int] {
  if sightings.get(key) is some(sighting) { sighting.lists } else { [] }
}

// The sightings give each key these lists, and leave out the keys that have none.
spec fn agrees<K: Key, T: Owned>(sightings: Map<K, Sighting<T>>, lists_of: fn(K) -> [Int]) -> Bool {
  every key: K {
    seen_in(sightings, key) == lists_of(key) and sightings.has(key) == (lists_of(key).size > 0)
  }
}

spec fn with_last(lists: [Int], list: Int) -> [Int] {
  if lists.last() == list { lists } else { lists + [list] }
}

// The positions of the regions that involve a list.
spec fn regions_with<K: Key + Owned>(regions: [Region<K>], list: Size) -> [Int] {
  claim is_ascending(result)
  claim every at in result { 0 <= at < regions.size and regions[at].lists.has(list) }
  claim every at in 0..regions.size { result.has(at) == regions[at].lists.has(list) }

  last = regions.last() else return []
  regions_with(regions[..regions.size - 1], list)
    + if last.lists.has(list) { [regions.size - 1] } else { [] }
}

// How many of the region's keys are in the list.
spec fn keys_in<K: Key + Owned>(region: Region<K>, list: Size) -> Int {
  if region.lists.has(list) { region.keys.size } else { 0 }
}

// A sum over a list's index entries is a sum over the regions that involve it.
proof fn indexed_sum<K: Key + Owned>(regions: [Region<K>], list: Size, f: fn(Region<K>) -> Int) {
  claim regions_with(regions, list).sum(at => f(regions[at]))
    == regions.sum(region => if region.lists.has(list) { f(region) } else { 0 })

  if not regions.is_empty() {
    before = regions[..regions.size - 1]
    indexed_sum(before, list, f)
  }
}

// How many of these keys belong to the region, or 0 if it doesn't pass the test.
spec fn tally<K: Key + Owned>(
  region: Region<K>,
  lists_of: fn(K) -> [Int],
  keys: [K],
  test: fn([Int]) -> Bool,
) -> Int {
  if test(region.lists) { keys.count(key => lists_of(key) == region.lists) } else { 0 }
}

// Each key adds one to the tally of just one region.
proof fn count_some_by_regions<K: Key + Owned>(
  regions: [Region<K>],
  lists_of: fn(K) -> [Int],
  keys: [K],
  test: fn([Int]) -> Bool,
) {
  require regions.all_distinct(region => region.lists)
  require every key in keys {
    any region in regions { region.lists == lists_of(key) }
  }

  claim regions.sum(region => tally(region, lists_of, keys, test))
    == keys.count(key => test(lists_of(key)))

  if keys.last() is some(last) {
    before = keys[..keys.size - 1]
    count_some_by_regions(regions, lists_of, before, test)
    if regions.find_where(region => region.lists == lists_of(last)) is some(at) {
      sum_differs_at(
        regions,
        at,
        region => tally(region, lists_of, keys, test),
        region => tally(region, lists_of, before, test),
      )
    }
  }
}

// To count the keys whose lists pass a test, it's enough to test each region.
proof fn count_by_regions<K: Key + Copy + Owned, T: Copy + Owned>(
  venn: Venn<K, T>,
  test: fn([Int]) -> Bool,
) {
  claim venn.regions.sum(region => if test(region.lists) { region.keys.size } else { 0 })
    == venn.all_keys().count(key => test(lists_with(venn.source, key)))

  count_some_by_regions(
    venn.regions,
    key => lists_with(venn.source, key),
    venn.members.keys(),
    test,
  )
}

proof fn distinct_with<K: Exact + Equal>(keys: [K], key: K) {
  claim distinct(keys + [key]) == distinct(keys) + if distinct(keys).has(key) { [] } else { [key] }
}

proof fn count_distinct<K: Exact + Equal>(all: [K], keys: [K]) {
  require all.all_distinct(key => key), every key in keys { all.has(key) }
  claim all.count(key => keys.has(key)) == distinct(keys).size

  if keys.last() is some(last) {
    before = keys[..keys.size - 1]
    count_distinct(all, before)
  }
}

proof fn count_distinct_where<K: Exact + Equal>(all: [K], keys: [K], test: fn(K) -> Bool) {
  require all.all_distinct(key => key), every key in keys { all.has(key) }
  claim all.count(key => keys.has(key) and test(key)) == distinct(keys).count(test)

  if keys.last() is some(last) {
    before = keys[..keys.size - 1]
    count_distinct_where(all, before, test)
  }
}

proof fn shared_by_regions<K: Key + Copy + Owned, T: Copy + Owned>(
  venn: Venn<K, T>,
  first: Size,
  second: Size,
) {
  require first < venn.list_count
  claim venn.involving[first].sum(at => keys_in(venn.regions[at], second))
    == venn.shared(first, second)

  // Each link is spelled out, since a long search may give out for a caller's own types.
  count_by_regions(venn, lists => lists.has(first) and lists.has(second))
  spec in_both = venn.regions.sum(
    region => if region.lists.has(first) and region.lists.has(second) {
      region.keys.size
    } else {
      0
    }
  )
  prove venn.shared(first, second) == in_both
  prove venn.involving[first] == regions_with(venn.regions, first)
  indexed_sum(venn.regions, first, region => keys_in(region, second))
  sum_same(
    venn.regions,
    region => if region.lists.has(first) { keys_in(region, second) } else { 0 },
    region => if region.lists.has(first) and region.lists.has(second) {
      region.keys.size
    } else {
      0
    },
  )
  prove venn.involving[first].sum(at => keys_in(venn.regions[at], second)) == in_both
}

// A list has at most all of the keys, so adding up its regions can't overflow.
proof fn distinct_count_fits<K: Key + Copy + Owned, T: Copy + Owned>(venn: Venn<K, T>, list: Size) {
  require list < venn.list_count
  claim venn.involving[list].sum(at => venn.regions[at].keys.size) <= venn.members.size

  indexed_sum(venn.regions, list, region => region.keys.size)
  count_by_regions(venn, lists => lists.has(list))
}

// An overlap that's partly added up is at most the number of keys, so it can't overflow.
proof fn partial_overlap_fits<K: Key + Copy + Owned, T: Copy + Owned>(
  venn: Venn<K, T>,
  first: Size,
  second: Size,
  done: Int,
) {
  require first < venn.list_count, 0 <= done <= venn.involving[first].size
  claim venn.involving[first][..done].sum(at => keys_in(venn.regions[at], second))
    <= venn.members.size

  shared_by_regions(venn, first, second)
}

// `lists` has each position whose count is more than 0, once.
spec fn are_counted(lists: [Int], counts: [Int]) -> Bool {
  lists.all_distinct(list => list)
    and (every list in lists { 0 <= list < counts.size })
    and every list, count in counts { count >= 0 and lists.has(list) == (count > 0) }
}

// `pairs` is the answer of `overlaps`, up to but not including (first, second).
spec fn Venn.has_overlaps_before(self, pairs: [Overlap], first: Int, second: Int) -> Bool {
  (every pair in pairs {
    pair.first < pair.second < @list_count
      and 0 < pair.count
      and pair.count == @shared(pair.first, pair.second)
      and (pair.first < first or (pair.first == first and pair.second < second))
  })
    and (every a in 0..@list_count {
      every b in a + 1..@list_count {
        if (a < first or (a == first and b < second)) and @shared(a, b) > 0 {
          pairs.any(pair => pair.first == a and pair.second == b)
        }
      }
    })
    and pairs_ascend(pairs, pair => (pair.first, pair.second))
}

// A list's regions are those of its keys.
proof fn regions_of_list<K: Key + Copy + Owned, T: Copy + Owned>(venn: Venn<K, T>, list: Size) {
  require list < venn.list_count
  claim every key in venn.source[list] {
    any at in venn.involving[list] { venn.regions[at].lists == lists_with(venn.source, key) }
  }

  claim every at in venn.involving[list] {
    any key in venn.source[list] { venn.regions[at].lists == lists_with(venn.source, key) }
  }

  prove every key in venn.source[list] {
    venn.members.has(key) and venn.involving[list].has(venn.members[key].region)
  }

  prove every at in venn.involving[list] {
    venn.regions[at].lists == lists_with(venn.source, venn.regions[at].keys[0])
      and venn.source[list].has(venn.regions[at].keys[0])
  }
}

proof fn within_by_regions<K: Key + Copy + Owned, T: Copy + Owned>(
  venn: Venn<K, T>,
  inner: Size,
  outer: Size,
) {
  require inner < venn.list_count, outer < venn.list_count
  claim venn.involving[inner].all(at => venn.regions[at].lists.has(outer))
    == venn.covers(outer, inner)

  regions_of_list(venn, inner)
}

// `pairs` is the answer of `containments`, up to but not including (inner, outer).
spec fn Venn.has_containments_before(self, pairs: [Containment], inner: Int, outer: Int) -> Bool {
  (every pair in pairs {
    pair.inner < @list_count
      and pair.outer < @list_count
      and pair.inner != pair.outer
      and @covers(pair.outer, pair.inner)
      and (pair.inner < inner or (pair.inner == inner and pair.outer < outer))
  })
    and (every a in 0..@list_count {
      every b in 0..@list_count {
        if (a < inner or (a == inner and b < outer)) and a != b and @covers(b, a) {
          pairs.any(pair => pair.inner == a and pair.outer == b)
        }
      }
    })
    and pairs_ascend(pairs, pair => (pair.inner, pair.outer))
}

proof fn own_key_by_regions<K: Key + Copy + Owned, T: Copy + Owned>(venn: Venn<K, T>, list: Size) {
  require list < venn.list_count
  claim venn.involving[list].all(at => venn.regions[at].lists.size > 1)
    == not venn.has_own_key(list)

  regions_of_list(venn, list)
}

proof fn one_with_lists<K: Key + Owned>(regions: [Region<K>], lists: [Int]) {
  require regions.all_distinct(region => region.lists)
  claim regions.count(region => region.lists == lists)
    == Int(regions.any(region => region.lists == lists))
}

proof fn filter_keeps_distinct<K: Exact + Equal>(keys: [K], test: fn(K) -> Bool) {
  require keys.all_distinct(key => key)
  claim keys.filter(test).all_distinct(key => key)
}
