// The lemmas and private definitions about a diagram that several files' proofs use. None of this
// is compiled.
//
// Callers prove these again, so read proofs/README.md before you edit one.

part of venn

// The positions of the regions that involve a list.
spec fn regions_with<K: Key + Owned>(regions: [Region<K>], list: Size) -> [Int] {
  claim is_ascending(result)
  claim every at in result { 0 <= at < regions.size and regions[at].lists.has(list) }
  claim every at in 0..regions.size { result.has(at) == regions[at].lists.has(list) }

  last = regions.last() else return []
  regions_with(regions[..regions.size - 1], list)
    + if last.lists.has(list) { [regions.size - 1] } else { [] }
}

// A sum over a list's index entries is a sum over the regions that involve it.
proof fn indexed_sum<K: Key + Owned>(regions: [Region<K>], list: Size, f: fn(Region<K>) -> Int) {
  claim regions_with(regions, list).sum(at => f(regions[at]))
    == regions.sum(region => if region.lists.has(list) { f(region) } else { 0 })

  if not regions.is_empty() {
    before = regions[..regions.size - 1]
    indexed_sum(before, list, f)
  }
}

// How many of these keys belong to the region, or 0 if it doesn't pass the test.
spec fn tally<K: Key + Owned>(
  region: Region<K>,
  lists_of: fn(K) -> [Int],
  keys: [K],
  test: fn([Int]) -> Bool,
) -> Int {
  if test(region.lists) { keys.count(key => lists_of(key) == region.lists) } else { 0 }
}

// Each key adds one to the tally of just one region.
proof fn count_some_by_regions<K: Key + Owned>(
  regions: [Region<K>],
  lists_of: fn(K) -> [Int],
  keys: [K],
  test: fn([Int]) -> Bool,
) {
  require regions.all_distinct(region => region.lists)
  require every key in keys {
    any region in regions { region.lists == lists_of(key) }
  }

  claim regions.sum(region => tally(region, lists_of, keys, test))
    == keys.count(key => test(lists_of(key)))

  if keys.last() is some(last) {
    before = keys[..keys.size - 1]
    count_some_by_regions(regions, lists_of, before, test)
    if regions.find_where(region => region.lists == lists_of(last)) is some(at) {
      sum_differs_at(
        regions,
        at,
        region => tally(region, lists_of, keys, test),
        region => tally(region, lists_of, before, test),
      )
    }
  }
}

// To count the keys whose lists pass a test, it's enough to test each region.
proof fn count_by_regions<K: Key + Copy + Owned, T: Copy + Owned>(
  venn: Venn<K, T>,
  test: fn([Int]) -> Bool,
) {
  claim venn.regions.sum(region => if test(region.lists) { region.keys.size } else { 0 })
    == venn.all_keys().count(key => test(lists_with(venn.source, key)))

  count_some_by_regions(
    venn.regions,
    key => lists_with(venn.source, key),
    venn.members.keys(),
    test,
  )
}

proof fn distinct_with<K: Exact + Equal>(keys: [K], key: K) {
  claim distinct(keys + [key]) == distinct(keys) + if distinct(keys).has(key) { [] } else { [key] }
}

proof fn count_distinct<K: Exact + Equal>(all: [K], keys: [K]) {
  require all.all_distinct(key => key), every key in keys { all.has(key) }
  claim all.count(key => keys.has(key)) == distinct(keys).size

  if keys.last() is some(last) {
    before = keys[..keys.size - 1]
    count_distinct(all, before)
  }
}

proof fn count_distinct_where<K: Exact + Equal>(all: [K], keys: [K], test: fn(K) -> Bool) {
  require all.all_distinct(key => key), every key in keys { all.has(key) }
  claim all.count(key => keys.has(key) and test(key)) == distinct(keys).count(test)

  if keys.last() is some(last) {
    before = keys[..keys.size - 1]
    count_distinct_where(all, before, test)
  }
}

// A list has at most all of the keys, so adding up its regions can't overflow.
proof fn distinct_count_fits<K: Key + Copy + Owned, T: Copy + Owned>(venn: Venn<K, T>, list: Size) {
  require list < venn.list_count
  claim venn.involving[list].sum(at => venn.regions[at].keys.size) <= venn.members.size

  indexed_sum(venn.regions, list, region => region.keys.size)
  count_by_regions(venn, lists => lists.has(list))
}

proof fn one_with_lists<K: Key + Owned>(regions: [Region<K>], lists: [Int]) {
  require regions.all_distinct(region => region.lists)
  claim regions.count(region => region.lists == lists)
    == Int(regions.any(region => region.lists == lists))
}

proof fn filter_keeps_distinct<K: Exact + Equal>(keys: [K], test: fn(K) -> Bool) {
  require keys.all_distinct(key => key)
  claim keys.filter(test).all_distinct(key => key)
}
