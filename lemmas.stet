// The lemmas that a caller's own proofs can cite, as those in proved.stet do. None of this is
// compiled.

part of venn

// A key that some list has is in exactly one region, once, and that's the region for its lists.
pub proof fn one_region_for<K: Key + Copy + Owned, T: Copy + Owned>(venn: Venn<K, T>, key: K) {
  claim venn.regions.count(region => region.keys.has(key)) == Int(venn.all_keys().has(key))
  claim every region in venn.regions { region.keys.all_distinct(each => each) }
  claim every region in venn.regions {
    region.keys.has(key) == (region.lists == lists_with(venn.source, key))
  }

  prove every region in venn.regions { region.keys.all_distinct(each => each) } by {
    filter_keeps_distinct(venn.all_keys(), each => lists_with(venn.source, each) == region.lists)
  }

  prove every region in venn.regions {
    region.keys.has(key) == (region.lists == lists_with(venn.source, key))
  }

  count_same(
    venn.regions,
    region => region.keys.has(key),
    region => region.lists == lists_with(venn.source, key),
  )
  one_with_lists(venn.regions, lists_with(venn.source, key))
}

// The regions that involve a list add up to its distinct count.
pub proof fn regions_add_up<K: Key + Copy + Owned, T: Copy + Owned>(venn: Venn<K, T>, list: Size) {
  require list < venn.list_count
  claim venn.regions.sum(region => if region.lists.has(list) { region.keys.size } else { 0 })
    == distinct(venn.source[list]).size

  count_by_regions(venn, lists => lists.has(list))
  count_distinct(venn.all_keys(), venn.source[list])
}

// Two lists share as many keys as there are different keys of the first that the second has.
pub proof fn shared_by_hand<K: Key + Copy + Owned, T: Copy + Owned>(
  venn: Venn<K, T>,
  first: Size,
  second: Size,
) {
  require first < venn.list_count, second < venn.list_count
  claim venn.shared(first, second)
    == distinct(venn.source[first]).count(key => venn.source[second].has(key))

  others = venn.source[second]
  count_distinct_where(venn.all_keys(), venn.source[first], key => others.has(key))
}

// With either aim, no candidate that's kept could safely be retired as well.
pub proof fn kept_is_needed<K: Key + Copy + Owned, T: Copy + Owned>(
  venn: Venn<K, T>,
  request: PlanRequest,
  retired: [Int],
  kept: Size,
) {
  require venn.meets_aim(request, retired), request.candidates.has(kept), not retired.has(kept)
  claim not venn.is_safe(request, retired + [kept])

  if request.aim == :in_my_order {
    if request.candidates.find_where(list => list == kept) is some(at) {
      fewer_is_safe(venn, request, request.retired_before(at, retired) + [kept], retired + [kept])
    }
  } else {
    one_more_is_better(venn, request, retired, kept)
  }
}

// With the second aim, no safe plan retires more.
pub proof fn most_are_retired<K: Key + Copy + Owned, T: Copy + Owned>(
  venn: Venn<K, T>,
  request: PlanRequest,
  retired: [Int],
  other: List<Size>,
) {
  require venn.is_unbeaten(request, retired)
  require other.all_distinct(list => list), every list in other { request.candidates.has(list) }
  claim if venn.is_safe(request, other) { other.size <= retired.size }

  order = distinct(request.candidates)
  count_in_bounds(order, retired)
  count_in_bounds(order, other)
}
