// The lemmas and private definitions that the proofs in plan.stet use. None of this is compiled.
//
// Callers prove these again, so read proofs/README.md before you edit one.

part of venn

import ../retire

// Whether `needs` has the live lists of each needed key, and nothing else.
spec fn Venn.has_needs(self, request: PlanRequest, needs: [List<Int>]) -> Bool {
  (every key in @all_keys() {
    if @is_needed(request, key) { needs.has(@live_lists(request, [], key)) }
  })
    and every need in needs {
      any key in @all_keys() {
        @is_needed(request, key) and need == @live_lists(request, [], key)
      }
    }
}

proof fn safe_by_needs<K: Key + Copy + Owned, T: Copy + Owned>(
  venn: Venn<K, T>,
  request: PlanRequest,
  needs: [List<Int>],
  retired: [Int],
) {
  require venn.has_needs(request, needs)
  claim retire.is_safe(needs, retired) == venn.is_safe(request, retired)

  prove every key in venn.all_keys() {
    (venn.live_lists(request, retired, key).size > 0)
      == any list in venn.live_lists(request, [], key) { not retired.has(list) }
  } by {
    except_both(lists_with(venn.source, key), request.references, retired)
  }
}

proof fn except_both(lists: [Int], references: [Int], retired: [Int]) {
  spec after = except(lists, references + retired)

  claim (after.size > 0) == any list in except(lists, references + []) { not retired.has(list) }
}

proof fn contested_by_keys<K: Key + Copy + Owned, T: Copy + Owned>(
  venn: Venn<K, T>,
  request: PlanRequest,
  needs: [List<Int>],
) {
  require venn.has_needs(request, needs)

  spec order = distinct(request.candidates)

  claim retire.contested_among(order, needs).size == venn.contested_count(request)

  // Taking one list at a time keeps the search short for callers (see proofs/README.md).
  prove every list in order {
    retire.is_contested(order, needs, list) == venn.is_contested(request, list)
  } by {
    contested_by_a_key(venn, request, needs, list)
  }

  count_same(
    order,
    list => retire.is_contested(order, needs, list),
    list => venn.is_contested(request, list),
  )
}

proof fn contested_by_a_key<K: Key + Copy + Owned, T: Copy + Owned>(
  venn: Venn<K, T>,
  request: PlanRequest,
  needs: [List<Int>],
  list: Int,
) {
  require venn.has_needs(request, needs)

  spec order = distinct(request.candidates)

  claim retire.is_contested(order, needs, list) == venn.is_contested(request, list)

  // A key that makes the list contested gives such a need.
  prove every key in venn.all_keys() {
    if venn.is_contested_over(request, list, key) { retire.is_contested(order, needs, list) }
  } by {
    free_by_needs(venn, request, needs, venn.live_lists(request, [], key))
  }

  // And such a need comes from such a key.
  prove every need in needs {
    if need.has(list) and every other in need { retire.is_free(order, needs, other) } {
      any key in venn.all_keys() { venn.is_contested_over(request, list, key) }
    }
  } by {
    free_by_needs(venn, request, needs, need)  // This step keeps the search short.
  }
}

proof fn free_by_needs<K: Key + Copy + Owned, T: Copy + Owned>(
  venn: Venn<K, T>,
  request: PlanRequest,
  needs: [List<Int>],
  lists: [Int],
) {
  require venn.has_needs(request, needs)

  spec order = distinct(request.candidates)

  claim venn.are_free(request, lists) == every list in lists { retire.is_free(order, needs, list) }

  prove every list in lists {
    retire.is_free(order, needs, list)
      == (holds(request.candidates, list) and venn.is_safe(request, [list]))
  } by {
    safe_by_needs(venn, request, needs, [list])
  }
}

// The lists that come before a candidate's first place come before each of its places.
proof fn before_first_place(lists: [Size], turn: Int, at: Int) {
  require 0 <= turn < distinct(lists).size, 0 <= at < lists.size, distinct(lists)[turn] == lists[at]
  claim every other in distinct(lists)[..turn] { lists[..at].has(other) }

  before = lists[..lists.size - 1]
  if at < before.size { before_first_place(before, turn, at) }
}

proof fn in_order_by_needs<K: Key + Copy + Owned, T: Copy + Owned>(
  venn: Venn<K, T>,
  request: PlanRequest,
  needs: [List<Int>],
  retired: [Int],
) {
  require venn.has_needs(request, needs), retire.is_safe(needs, retired)
  require every turn, list in distinct(request.candidates) {
    retired.has(list)
      or retire.is_last_left(needs, list, distinct(request.candidates)[..turn], retired)
  }

  claim venn.is_in_order(request, retired)

  prove every at in 0..request.candidates.size {
    retired.has(request.candidates[at])
      == venn.is_safe(request, request.retired_before(at, retired) + [request.candidates[at]])
  } by {
    tried = request.retired_before(at, retired) + [request.candidates[at]]
    safe_by_needs(venn, request, needs, tried)

    one_turn(request.candidates, needs, retired, at, tried)
  }
}

// `tried` is the candidate at this place, and those before it that are retired.
proof fn one_turn(candidates: [Size], needs: [List<Int>], retired: [Int], at: Int, tried: [Int]) {
  require 0 <= at < candidates.size, retire.is_safe(needs, retired)
  require every turn, list in distinct(candidates) {
    retired.has(list) or retire.is_last_left(needs, list, distinct(candidates)[..turn], retired)
  }

  require tried.has(candidates[at]),
    every list in tried { retired.has(list) or list == candidates[at] }
  require every list in candidates[..at] {
    if retired.has(list) { tried.has(list) }
  }

  claim retired.has(candidates[at]) == retire.is_safe(needs, tried)

  // What kept a candidate at its first place still keeps it at a later one.
  if distinct(candidates).find_where(each => each == candidates[at]) is some(turn) {
    before_first_place(candidates, turn, at)
  }
}

// What retire.stet claims of its answer, in terms of needs, is the aim. `retired` has the same
// lists as that `answer`, in any order.
proof fn aim_by_needs<K: Key + Copy + Owned, T: Copy + Owned>(
  venn: Venn<K, T>,
  request: PlanRequest,
  needs: [List<Int>],
  answer: [Int],
  retired: [Int],
) {
  spec order = distinct(request.candidates)

  require venn.has_needs(request, needs), retire.is_safe(needs, answer)
  require every list in answer { retired.has(list) and order.has(list) }
  require every list in retired { answer.has(list) }
  require match request.aim {
    :in_my_order => every turn, list in order {
      answer.has(list) or retire.is_last_left(needs, list, order[..turn], answer)
    }
    :as_many_as_possible => retire.is_optimal(answer, order, needs)
  }

  claim venn.meets_aim(request, retired)

  prove retire.is_safe(needs, retired)
  safe_by_needs(venn, request, needs, retired)
  if request.aim == :in_my_order {
    in_order_by_needs(venn, request, needs, retired)
  } else {
    prove every other: List<Size> {
      if venn.is_safe(request, other) { retire.is_as_good(order, retired, other) }
    } by {
      safe_by_needs(venn, request, needs, other)
      retire.same_plan(order, answer, retired, other)
    }
  }
}

spec fn Venn.has_reach(self, reach: Reach) -> Bool {
  reach.live.size == @regions.size
    and every at, region in @regions { reach.live[at] == except(region.lists, reach.gone) }
}

// How many of the region's keys count towards `heir`.
spec fn size_if_left_on<K: Key + Owned>(region: Region<K>, gone: [Int], heir: Int) -> Int {
  if except(region.lists, gone).first() == heir { region.keys.size } else { 0 }
}

// How many of the region's keys have no list that isn't gone.
spec fn size_if_let_go<K: Key + Owned>(region: Region<K>, gone: [Int]) -> Int {
  if except(region.lists, gone).size == 0 { region.keys.size } else { 0 }
}

proof fn share_by_regions<K: Key + Copy + Owned, T: Copy + Owned>(
  venn: Venn<K, T>,
  list: Size,
  gone: [Int],
  heir: Int,
) {
  require list < venn.list_count
  claim venn.involving[list].sum(at => size_if_left_on(venn.regions[at], gone, heir))
    == venn.count_left_on(list, gone, heir)

  indexed_sum(venn.regions, list, region => size_if_left_on(region, gone, heir))
  count_by_regions(venn, lists => lists.has(list) and except(lists, gone).first() == heir)
}

proof fn lost_by_regions<K: Key + Copy + Owned, T: Copy + Owned>(
  venn: Venn<K, T>,
  list: Size,
  gone: [Int],
) {
  require list < venn.list_count
  claim venn.involving[list].sum(at => size_if_let_go(venn.regions[at], gone))
    == venn.count_let_go(list, gone)

  indexed_sum(venn.regions, list, region => size_if_let_go(region, gone))
  count_by_regions(venn, lists => lists.has(list) and except(lists, gone).size == 0)
}

proof fn total_by_regions<K: Key + Copy + Owned, T: Copy + Owned>(venn: Venn<K, T>, list: Size) {
  require list < venn.list_count
  claim venn.involving[list].sum(at => venn.regions[at].keys.size)
    == distinct(venn.source[list]).size

  indexed_sum(venn.regions, list, region => region.keys.size)
  regions_add_up(venn, list)
}

proof fn same_gone<K: Key + Owned>(regions: [Region<K>], gone: [Int], same: [Int]) {
  require every list in gone { same.has(list) }, every list in same { gone.has(list) }
  claim every region in regions { except(region.lists, gone) == except(region.lists, same) }

  prove every region in regions { except(region.lists, gone) == except(region.lists, same) } by {
    same_except(region.lists, gone, same)
  }
}

proof fn except_by_test(lists: [Int], gone: [Int], stays: fn(Int) -> Bool) {
  require every list in lists { stays(list) == not gone.has(list) }
  claim except(lists, gone) == lists.filter(stays)
}

proof fn same_except(lists: [Int], gone: [Int], same: [Int]) {
  require every list in lists { gone.has(list) == same.has(list) }
  claim except(lists, gone) == except(lists, same)
}

proof fn fewer_is_safe<K: Key + Copy + Owned, T: Copy + Owned>(
  venn: Venn<K, T>,
  request: PlanRequest,
  fewer: [Int],
  more: [Int],
) {
  require every list in fewer { more.has(list) }
  claim if venn.is_safe(request, more) { venn.is_safe(request, fewer) }

  prove every key in venn.all_keys() {
    every list in venn.live_lists(request, more, key) {
      venn.live_lists(request, fewer, key).has(list)
    }
  }
}

proof fn one_more_is_better<K: Key + Copy + Owned, T: Copy + Owned>(
  venn: Venn<K, T>,
  request: PlanRequest,
  retired: [Int],
  kept: Size,
) {
  require venn.is_unbeaten(request, retired), request.candidates.has(kept), not retired.has(kept)
  claim not venn.is_safe(request, retired + [kept])

  more = retired + [kept]
  other = request.candidates.filter(list => more.has(list))
  fewer_is_safe(venn, request, other, more)
  prove other.size <= request.candidates.size
  order = distinct(request.candidates)
  if order.find_where(list => list == kept) is some(at) {
    count_differs_at(order, at, list => holds(other, list), list => retired.has(list))
    prove retire.count_in(order, other) == retire.count_in(order, retired) + 1
    safe_is_no_better(venn, request, retired, other)
  }
}

proof fn safe_is_no_better<K: Key + Copy + Owned, T: Copy + Owned>(
  venn: Venn<K, T>,
  request: PlanRequest,
  retired: [Int],
  other: List<Size>,
) {
  require venn.is_unbeaten(request, retired)
  claim if venn.is_safe(request, other) {
    retire.is_as_good(distinct(request.candidates), retired, other)
  }
}

proof fn count_in_bounds(order: [Int], lists: [Int]) {
  require order.all_distinct(list => list)
  claim retire.count_in(order, lists) <= lists.size
  claim if lists.all_distinct(list => list) and every list in lists { order.has(list) } {
    retire.count_in(order, lists) == lists.size
  }

  found = order.filter(list => lists.has(list))
  pigeonhole(found, list => list, lists)
  if lists.all_distinct(list => list) and every list in lists { order.has(list) } {
    pigeonhole(lists, list => list, found)
  }
}
