// The lemmas and private definitions that the proofs in narrow.stet use. None of this is compiled.

part of venn

// Whether these are the positions of just the items that pass the test, in ascending order.
spec fn are_positions_of<T: Exact>(positions: [Int], items: [T], test: fn(T) -> Bool) -> Bool {
  is_ascending(positions)
    and (every at in positions { 0 <= at < items.size })
    and every at, item in items { positions.has(at) == test(item) }
}

proof fn filter_at<T: Exact>(positions: [Int], items: [T], test: fn(T) -> Bool) {
  require are_positions_of(positions, items, test)
  claim identical(positions.map(at => items[at]), items.filter(test))

  if items.last() is some(last) {
    before = if test(last) { positions[..positions.size - 1] } else { positions }
    filter_at(before, items[..items.size - 1], test)
  }
}

proof fn sum_at<T: Exact>(positions: [Int], items: [T], test: fn(T) -> Bool, f: fn(T) -> Int) {
  require are_positions_of(positions, items, test)
  claim positions.sum(at => f(items[at])) == items.sum(item => if test(item) { f(item) } else { 0 })

  filter_at(positions, items, test)
  filter_sum(items, test, f)
}

// The regions that pass a test have as many keys between them as pass it.
proof fn count_at<K: Key + Copy + Owned, T: Copy + Owned>(
  venn: Venn<K, T>,
  regions: [Int],
  test: fn([Int]) -> Bool,
) {
  require are_positions_of(regions, venn.regions, region => test(region.lists))
  claim regions.sum(at => venn.regions[at].keys.size)
    == venn.all_keys().count(key => test(lists_with(venn.source, key)))

  count_by_regions(venn, test)
  sum_at(regions, venn.regions, region => test(region.lists), region => region.keys.size)
}

// Whether the key is in one of the regions at these positions.
spec fn Venn.is_in(self, regions: [Int], key: K) -> Bool {
  @members.get(key) is some(member) and regions.has(member.region)
}

// The keys of the regions at these positions, in the diagram's order.
spec fn Venn.keys_in(self, regions: [Int]) -> [K] {
  @all_keys().filter(key => @is_in(regions, key))
}

// A region's keys are the members that refer to it.
proof fn keys_of_region<K: Key + Copy + Owned, T: Copy + Owned>(venn: Venn<K, T>, at: Size) {
  require at < venn.regions.size
  claim every key in venn.regions[at].keys { venn.members.has(key) }
  claim every key in venn.all_keys() {
    venn.regions[at].keys.has(key) == (venn.members[key].region == at)
  }
}

// To find the keys whose lists pass a test, it's enough to test each region.
proof fn keys_by_regions<K: Key + Copy + Owned, T: Copy + Owned>(
  venn: Venn<K, T>,
  regions: [Int],
  test: fn([Int]) -> Bool,
) {
  require every at, region in venn.regions { regions.has(at) == test(region.lists) }
  claim venn.keys_in(regions) == venn.all_keys().filter(key => test(lists_with(venn.source, key)))

  filter_same(
    venn.all_keys(),
    key => venn.is_in(regions, key),
    key => test(lists_with(venn.source, key)),
  )
}

// Whether a key that's in just these lists is on or off each list as `assumed` says.
spec fn is_as_assumed(lists: [Int], assumed: [(Size, Bool)]) -> Bool {
  every (list, is_on) in assumed { lists.has(list) == is_on }
}

// Whether a key that's in just these lists is on one of the scope's.
spec fn Scope.has(self, lists: [Int]) -> Bool {
  any list in @lists { lists.has(list) }
}

// Whether the scope's lists exist, and have each key that's as assumed and gives the query this
// answer.
spec fn Scope.is_for(
  self,
  query: Query,
  answer: Bool,
  assumed: [(Size, Bool)],
  list_count: Int,
) -> Bool {
  all_exist(@lists, list_count) and every lists: List<Size> {
    if is_as_assumed(lists, assumed) and query.holds(lists) == answer { @has(lists) }
  }
}
