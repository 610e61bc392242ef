// The lemmas and private definitions that the proofs in keys.stet use. None of this is compiled.
//
// Callers prove these again, so read proofs/README.md before you edit one.

part of venn

// Whether these are the positions of just the items that pass the test, in ascending order.
spec fn are_positions_of<T: Exact>(positions: [Int], items: [T], test: fn(T) -> Bool) -> Bool {
  is_ascending(positions)
    and (every at in positions { 0 <= at < items.size })
    and every at, item in items { positions.has(at) == test(item) }
}

proof fn filter_at<T: Exact>(positions: [Int], items: [T], test: fn(T) -> Bool) {
  require are_positions_of(positions, items, test)
  claim identical(positions.map(at => items[at]), items.filter(test))

  if items.last() is some(last) {
    before = if test(last) { positions[..positions.size - 1] } else { positions }
    filter_at(before, items[..items.size - 1], test)
  }
}

// Whether the key is in one of the regions at these positions.
spec fn Venn.is_in(self, regions: [Int], key: K) -> Bool {
  @members.get(key) is some(member) and regions.has(member.region)
}

// The keys of the regions at these positions, in the diagram's order.
spec fn Venn.keys_in(self, regions: [Int]) -> [K] {
  @all_keys().filter(key => @is_in(regions, key))
}

// A region's keys are the members that refer to it.
proof fn keys_of_region<K: Key + Copy + Owned, T: Copy + Owned>(venn: Venn<K, T>, at: Size) {
  require at < venn.regions.size
  claim every key in venn.regions[at].keys { venn.members.has(key) }
  claim every key in venn.all_keys() {
    venn.regions[at].keys.has(key) == (venn.members[key].region == at)
  }
}

// To find the keys whose lists pass a test, it's enough to test each region.
proof fn keys_by_regions<K: Key + Copy + Owned, T: Copy + Owned>(
  venn: Venn<K, T>,
  regions: [Int],
  test: fn([Int]) -> Bool,
) {
  require every at, region in venn.regions { regions.has(at) == test(region.lists) }
  claim venn.keys_in(regions) == venn.all_keys().filter(key => test(lists_with(venn.source, key)))

  filter_same(
    venn.all_keys(),
    key => venn.is_in(regions, key),
    key => test(lists_with(venn.source, key)),
  )
}
