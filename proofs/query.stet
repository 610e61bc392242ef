// The lemmas and private definitions that the proofs in query.stet use. None of this is compiled.
//
// Callers prove these again, so read proofs/README.md before you edit one.

part of venn

// Whether a key that's in just these lists passes the filter.
spec fn Filter.holds(self, lists: [Int]) -> Bool {
  (any list in @inside { lists.has(list) })
    or (any list in @outside { not lists.has(list) })
    or any other in @failing { not other.holds(lists) }
}

proof fn sum_at<T: Exact>(positions: [Int], items: [T], test: fn(T) -> Bool, f: fn(T) -> Int) {
  require are_positions_of(positions, items, test)
  claim positions.sum(at => f(items[at])) == items.sum(item => if test(item) { f(item) } else { 0 })

  filter_at(positions, items, test)
  filter_sum(items, test, f)
}

// The regions that pass a test have as many keys between them as pass it.
proof fn count_at<K: Key + Copy + Owned, T: Copy + Owned>(
  venn: Venn<K, T>,
  regions: [Int],
  test: fn([Int]) -> Bool,
) {
  require are_positions_of(regions, venn.regions, region => test(region.lists))
  claim regions.sum(at => venn.regions[at].keys.size)
    == venn.all_keys().count(key => test(lists_with(venn.source, key)))

  count_by_regions(venn, test)
  sum_at(regions, venn.regions, region => test(region.lists), region => region.keys.size)
}

// Whether a key that's in just these lists is on or off each list as `assumed` says.
spec fn is_as_assumed(lists: [Int], assumed: [(Size, Bool)]) -> Bool {
  every (list, is_on) in assumed { lists.has(list) == is_on }
}

// Whether a key that's in just these lists is on one of the scope's.
spec fn Scope.has(self, lists: [Int]) -> Bool {
  any list in @lists { lists.has(list) }
}

// Whether the scope's lists exist, and have each key that's as assumed and gives the query this
// answer.
spec fn Scope.is_for(
  self,
  query: Query,
  answer: Bool,
  assumed: [(Size, Bool)],
  list_count: Int,
) -> Bool {
  all_exist(@lists, list_count) and every lists: List<Size> {
    if is_as_assumed(lists, assumed) and query.holds(lists) == answer { @has(lists) }
  }
}
