// The lemmas and private definitions that the proofs in retire.stet use. None of this is compiled.
//
// Callers prove these again, so read proofs/README.md before you edit one.

part of retire

// The lists that a mask stands for.
spec fn unmasked(mask: Int, lists: [Int]) -> [Int] {
  claim every list in result { lists.has(list) }
  claim if mask == 0 { result.size == 0 }
  claim if 0 < mask < (1 << lists.size) { result.size > 0 }

  first = lists.first() else return []
  (if mask % 2 == 1 { [first] } else { [] }) + unmasked(mask / 2, lists[1..])
}

// Whether the mask has a list that isn't retired.
spec fn is_met(mask: Int, lists: [Int], retired: [Int]) -> Bool {
  any list in unmasked(mask, lists) { not retired.has(list) }
}

// How two plans compare, from the first list and the rest.
proof fn compare_by_rest(order: [Int], ours: [Int], other: [Int]) {
  require order.size > 0
  claim count_in(order, ours) == Int(ours.has(order[0])) + count_in(order[1..], ours)
  claim count_in(order, other) == Int(other.has(order[0])) + count_in(order[1..], other)
  claim wins_tie(order, ours, other)
    == if ours.has(order[0]) == other.has(order[0]) {
      wins_tie(order[1..], ours, other)
    } else {
      ours.has(order[0])
    }
}

// Only what a plan does with the lists in `order` matters.
pub proof fn same_plan(order: [Int], ours: [Int], same: [Int], other: [Int]) {
  require every list in order { ours.has(list) == same.has(list) }
  claim count_in(order, ours) == count_in(order, same)
  claim wins_tie(order, ours, other) == wins_tie(order, same, other)
}

spec fn are_met(masks: [Int], lists: [Int], retired: [Int]) -> Bool {
  every mask in masks { is_met(mask, lists, retired) }
}

// Whether `ours` is some of `lists`, once each, that meets every mask and that no such plan beats.
spec fn is_best(ours: [Int], lists: [Int], masks: [Int]) -> Bool {
  (every list in ours { lists.has(list) })
    and ours.size == count_in(lists, ours)
    and are_met(masks, lists, ours)
    and every other: List<Size> {
      if are_met(masks, lists, other) { is_as_good(lists, ours, other) }
    }
}

proof fn with_first_kept(lists: [Int], masks: [Int], unmet: [Int], retired: [Int]) {
  require lists.size > 0, not retired.has(lists[0]), every mask in masks { mask > 0 }
  require unmet == masks.filter(mask => mask % 2 == 0).map(mask => mask / 2)
  claim are_met(masks, lists, retired) == are_met(unmet, lists[1..], retired)
}

proof fn with_first_retired(lists: [Int], masks: [Int], rest: [Int], retired: [Int]) {
  require lists.size > 0, retired.has(lists[0])
  require rest == masks.map(mask => mask / 2).deduped()
  claim are_met(masks, lists, retired) == are_met(rest, lists[1..], retired)

  prove every mask in masks {
    is_met(mask, lists, retired) == is_met(mask / 2, lists[1..], retired)
  }
}

// If some need has only the first list, the best plan is the best that keeps it.
proof fn best_by_keeping(lists: [Int], masks: [Int], unmet: [Int], if_kept: [Int]) {
  require lists.size > 0, lists.all_distinct(list => list), every mask in masks { mask > 0 }
  require unmet == masks.filter(mask => mask % 2 == 0).map(mask => mask / 2)
  require is_best(if_kept, lists[1..], unmet)
  claim not if_kept.has(lists[0]) and are_met(masks, lists, if_kept)
  claim if_kept.size == count_in(lists, if_kept)
  claim if masks.has(1) { is_best(if_kept, lists, masks) }

  with_first_kept(lists, masks, unmet, if_kept)
  prove every other: List<Size> {
    if masks.has(1) and are_met(masks, lists, other) { is_as_good(lists, if_kept, other) }
  } by {
    with_first_kept(lists, masks, unmet, other)
  }
}

// Otherwise it's the better of that and the best that retires it, which wins a tie.
proof fn best_of_both(
  lists: [Int],
  masks: [Int],
  unmet: [Int],
  rest: [Int],
  if_kept: [Int],
  others: [Int],
) {
  require lists.size > 0, lists.all_distinct(list => list), every mask in masks { mask > 0 }
  require unmet == masks.filter(mask => mask % 2 == 0).map(mask => mask / 2)
  require rest == masks.map(mask => mask / 2).deduped()
  require is_best(if_kept, lists[1..], unmet), is_best(others, lists[1..], rest)

  spec if_retired = [lists[0]] + others
  spec best = if 1 + others.size >= if_kept.size { if_retired } else { if_kept }

  claim is_best(best, lists, masks)

  best_by_keeping(lists, masks, unmet, if_kept)
  prove every list in lists[1..] { if_retired.has(list) == others.has(list) }
  prove every mask in rest { is_met(mask, lists[1..], if_retired) } by {
    prove is_met(mask, lists[1..], others)
  }

  with_first_retired(lists, masks, rest, if_retired)
  compare_by_rest(lists, if_retired, if_retired)
  same_plan(lists[1..], if_retired, others, others)
  prove every other: List<Size> {
    if are_met(masks, lists, other) { is_as_good(lists, best, other) }
  } by {
    if other.has(lists[0]) {
      with_first_retired(lists, masks, rest, other)
    } else {
      with_first_kept(lists, masks, unmet, other)
    }

    compare_by_rest(lists, if_kept, other)
  }
}

// If we retire every list that's outside `part` and that the other plan does, `part` settles it.
proof fn as_good_by_part(order: [Int], test: fn(Int) -> Bool, ours: [Int], other: [Int]) {
  require every list in order { test(list) or ours.has(list) or not other.has(list) }
  claim count_in(order, ours) - count_in(order, other)
    >= count_in(order.filter(test), ours) - count_in(order.filter(test), other)
  claim if count_in(order, ours) - count_in(order, other)
      == count_in(order.filter(test), ours) - count_in(order.filter(test), other) {
    wins_tie(order, ours, other) == wins_tie(order.filter(test), ours, other)
  }

  if order.size > 0 {
    as_good_by_part(order[1..], test, ours, other)
    compare_by_rest(order, ours, other)
    if test(order[0]) { compare_by_rest(order.filter(test), ours, other) }
  }
}

// The masks are met by just the plans that meet the needs. `plain` has each need's mask.
proof fn best_by_masks(ours: [Int], lists: [Int], needs: [List<Int>], plain: [Int], masks: [Int]) {
  require plain.size == needs.size
  require every need in needs {
    every list in need { lists.has(list) }
  }

  require every at, need in needs {
    every list in lists { unmasked(plain[at], lists).has(list) == need.has(list) }
  }

  require every mask in masks { plain.has(mask) }, every mask in plain { masks.has(mask) }
  require is_best(ours, lists, masks)
  claim is_optimal(ours, lists, needs)

  prove every at, need in needs {
    any list in need { not ours.has(list) }
  } by {
    prove is_met(plain[at], lists, ours)
  }
}

// Whether `at_risk` is the needs whose lists are all free.
spec fn is_contest(candidates: [Int], needs: [List<Int>], at_risk: [List<Int>]) -> Bool {
  (every need in at_risk { needs.has(need) }) and every need in needs {
    at_risk.has(need) == every list in need { is_free(candidates, needs, list) }
  }
}

proof fn contested_by_needs(candidates: [Int], needs: [List<Int>], at_risk: [List<Int>]) {
  require is_contest(candidates, needs, at_risk)
  claim every list in candidates {
    is_contested(candidates, needs, list) == at_risk.any(need => need.has(list))
  }

  claim every need in at_risk {
    every list in need { contested_among(candidates, needs).has(list) }
  }
}

// The best plan for the contested candidates, with all the other free ones, is the best of all.
proof fn best_overall(
  candidates: [Int],
  needs: [List<Int>],
  at_risk: [List<Int>],
  best: [Int],
  ours: [Int],
) {
  require is_contest(candidates, needs, at_risk)
  require is_optimal(best, contested_among(candidates, needs), at_risk)
  require every list in ours { candidates.has(list) }
  require every list in candidates {
    ours.has(list)
      == if is_contested(candidates, needs, list) {
        best.has(list)
      } else {
        is_free(candidates, needs, list)
      }
  }

  claim is_optimal(ours, candidates, needs)

  contested = contested_among(candidates, needs)
  prove every need in needs {
    any list in need { not ours.has(list) }
  } by {
    cases at_risk.has(need)
  }

  prove every other: List<Size> {
    if is_safe(needs, other) { is_as_good(candidates, ours, other) }
  } by {
    prove is_safe(at_risk, other)
    same_plan(contested, best, ours, other)
    prove every list in candidates {
      if other.has(list) { is_free(candidates, needs, list) }
    }

    as_good_by_part(candidates, list => is_contested(candidates, needs, list), ours, other)
  }
}

// This and the next lemma take the sets that `as_many_as_possible` works with.
proof fn contest_found(
  candidates: List<Size>,
  needs: [List<Size>],
  free: Set<Size>,
  at_risk: List<List<Size>>,
  lists_at_risk: Set<Size>,
  contested: List<Size>,
) {
  require candidates.all_distinct(list => list)
  require every list: Size { free.has(list) == is_free(candidates, needs, list) }
  require at_risk == needs.filter(need => need.all(list => free.has(list)))
  require every list: Size {
    lists_at_risk.has(list) == at_risk.any(need => need.has(list))
  }

  require contested == candidates.filter(list => lists_at_risk.has(list))
  claim is_contest(candidates, needs, at_risk)
  claim every list in candidates {
    lists_at_risk.has(list) == is_contested(candidates, needs, list)
  }

  claim contested == contested_among(candidates, needs) and contested.all_distinct(list => list)
  claim every need in at_risk {
    every list in need { contested.has(list) }
  }

  prove every need in needs {
    at_risk.has(need) == every list in need { is_free(candidates, needs, list) }
  }

  contested_by_needs(candidates, needs, at_risk)
  filter_same(
    candidates,
    list => lists_at_risk.has(list),
    list => is_contested(candidates, needs, list),
  )
}

proof fn best_with_free(
  candidates: List<Size>,
  needs: [List<Size>],
  free: Set<Size>,
  at_risk: List<List<Size>>,
  lists_at_risk: Set<Size>,
  best: List<Size>,
  retired: Set<Size>,
) {
  require is_contest(candidates, needs, at_risk)
  require is_optimal(best, contested_among(candidates, needs), at_risk)
  require every list: Size { free.has(list) == is_free(candidates, needs, list) }
  require every list in candidates {
    lists_at_risk.has(list) == is_contested(candidates, needs, list)
  }

  require every list: Size {
    retired.has(list) == (free.has(list) and (best.has(list) or not lists_at_risk.has(list)))
  }

  claim is_optimal(retired.keys(), candidates, needs)

  prove every list in candidates { retired.keys().has(list) == retired.has(list) }

  best_overall(candidates, needs, at_risk, best, retired.keys())
}
