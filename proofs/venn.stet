// The lemmas and private definitions that the proofs in venn.stet use. None of this is compiled.

part of venn

// The lists that a key has been seen in.
spec fn seen_in<K: Key, T: Owned>(sightings: Map<K, Sighting<T>>, key: K) -> [Int] {
  if sightings.get(key) is some(sighting) { sighting.lists } else { [] }
}

// The sightings say just what these lists do.
spec fn agrees<K: Key, T: Owned>(sightings: Map<K, Sighting<T>>, source: [List<K>]) -> Bool {
  every key: K {
    seen_in(sightings, key) == lists_with(source, key)
      and sightings.has(key) == (lists_with(source, key).size > 0)
  }
}

spec fn with_last(lists: [Int], list: Int) -> [Int] {
  if lists.last() == list { lists } else { lists + [list] }
}

// How `lists_with` changes when the last list gets another key.
proof fn one_more_key<K: Key>(source: [List<K>], keys: [K], key: K) {
  claim lists_with(source + [keys + [key]], key)
    == with_last(lists_with(source + [keys], key), source.size)
  claim every other: K {
    other == key or lists_with(source + [keys + [key]], other) == lists_with(source + [keys], other)
  }
}

// The positions of the regions that involve a list.
spec fn regions_with<K: Key + Owned>(regions: [Region<K>], list: Size) -> [Int] {
  claim every at in result { 0 <= at < regions.size and regions[at].lists.has(list) }
  claim every at in 0..regions.size { result.has(at) == regions[at].lists.has(list) }

  last = regions.last() else return []
  regions_with(regions[..regions.size - 1], list)
    + if last.lists.has(list) { [regions.size - 1] } else { [] }
}

// How many of the region's keys are in the list.
spec fn keys_in<K: Key + Owned>(region: Region<K>, list: Size) -> Int {
  if region.lists.has(list) { region.keys.size } else { 0 }
}

// A sum over a list's index entries is a sum over the regions that involve it.
proof fn indexed_sum<K: Key + Owned>(regions: [Region<K>], list: Size, f: fn(Region<K>) -> Int) {
  claim regions_with(regions, list).sum(at => f(regions[at]))
    == regions.sum(region => if region.lists.has(list) { f(region) } else { 0 })

  if not regions.is_empty() {
    before = regions[..regions.size - 1]
    indexed_sum(before, list, f)
    sum_same(regions_with(before, list), at => f(regions[at]), at => f(before[at]))
  }
}

// How many of these keys belong to the region, or 0 if it doesn't pass the test.
spec fn tally<K: Key + Owned>(
  region: Region<K>,
  source: [List<K>],
  keys: [K],
  test: fn([Int]) -> Bool,
) -> Int {
  if test(region.lists) { keys.count(key => lists_with(source, key) == region.lists) } else { 0 }
}

// Each key adds one to the tally of just one region.
proof fn count_some_by_regions<K: Key + Owned>(
  regions: [Region<K>],
  source: [List<K>],
  keys: [K],
  test: fn([Int]) -> Bool,
) {
  require regions.all_distinct(region => region.lists)
  require every key in keys {
    any region in regions { region.lists == lists_with(source, key) }
  }

  claim regions.sum(region => tally(region, source, keys, test))
    == keys.count(key => test(lists_with(source, key)))

  if keys.last() is some(last) {
    before = keys[..keys.size - 1]
    count_some_by_regions(regions, source, before, test)
    if regions.find_where(region => region.lists == lists_with(source, last)) is some(at) {
      sum_differs_at(
        regions,
        at,
        region => tally(region, source, keys, test),
        region => tally(region, source, before, test),
      )
    }
  }
}

// To count the keys whose lists pass a test, it's enough to test each region.
proof fn count_by_regions<K: Key + Copy + Owned, T: Copy + Owned>(
  venn: Venn<K, T>,
  test: fn([Int]) -> Bool,
) {
  claim venn.regions.sum(region => if test(region.lists) { region.keys.size } else { 0 })
    == venn.all_keys().count(key => test(lists_with(venn.source, key)))

  count_some_by_regions(venn.regions, venn.source, venn.all_keys(), test)
  sum_same(
    venn.regions,
    region => if test(region.lists) { region.keys.size } else { 0 },
    region => tally(region, venn.source, venn.all_keys(), test),
  )
}

proof fn count_distinct<K: Exact + Equal>(all: [K], keys: [K]) {
  require all.all_distinct(key => key), every key in keys { all.has(key) }
  claim all.count(key => keys.has(key)) == distinct(keys).size

  if keys.last() is some(last) {
    before = keys[..keys.size - 1]
    count_distinct(all, before)
    if all.find_where(key => key == last) is some(at) {
      count_differs_at(all, at, key => keys.has(key), key => before.has(key))
    }
  }
}

proof fn shared_by_regions<K: Key + Copy + Owned, T: Copy + Owned>(
  venn: Venn<K, T>,
  first: Size,
  second: Size,
) {
  require first < venn.list_count
  claim venn.involving[first].sum(at => keys_in(venn.regions[at], second))
    == venn.shared(first, second)

  indexed_sum(venn.regions, first, region => keys_in(region, second))
  count_by_regions(venn, lists => lists.has(first) and lists.has(second))
}

// `pairs` is the answer of `overlaps`, up to but not including (first, second).
spec fn Venn.has_overlaps_before(self, pairs: [Overlap], first: Int, second: Int) -> Bool {
  (every pair in pairs {
    pair.first < pair.second < @list_count
      and 0 < pair.count
      and pair.count == @shared(pair.first, pair.second)
      and (pair.first < first or (pair.first == first and pair.second < second))
  })
    and (every a in 0..@list_count {
      every b in a + 1..@list_count {
        if (a < first or (a == first and b < second)) and @shared(a, b) > 0 {
          pairs.any(pair => pair.first == a and pair.second == b)
        }
      }
    })
    and pairs.all_distinct(pair => (pair.first, pair.second))
}
