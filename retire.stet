// Decides which candidates to retire, knowing nothing of keys or queries.
//
// A need is a group of lists of which at least one has to stay, as the live lists of a needed key
// are.

part proofs/retire

// Each further contested candidate could double the time that the search takes.
const max_contested = 20

// Retiring as many as possible was refused, because this many candidates were contested.
pub data TooManyContested { count: Size }

TooManyContested is Shown {
  fn text(self) -> Text {
    "{@count} candidates are contested, and the most that can be searched is {max_contested}"
  }
}

// Takes each candidate in turn, and retires it if every need would still have a list.
pub fn in_order(candidates: Set<Size>, needs: [List<Size>]) -> Set<Size> {
  proved require every need in needs { need.size > 0 }

  claim every list in result { candidates.has(list) }
  claim is_safe(needs, result.keys())
  claim every turn, list in candidates.keys() {
    result.has(list) or is_last_left(needs, list, candidates.keys()[..turn], result.keys())
  }

  // Only the last of a need's lists to have its turn can leave it with none, so each need is looked
  // at just once. Those that have a list that isn't a candidate go at the end, and are never due.
  var due = List.filled(candidates.size + 1, List<Size>())
  for at, need in needs {
    invariant due.size == candidates.size + 1
    invariant every turn, group in due {
      every each in group { each < at and last_turn(needs[each], candidates) == turn }
    }

    invariant every each in 0..at { due[last_turn(needs[each], candidates)].has(each) }

    due[last_turn(need, candidates)].push(at)
  }

  var retired = Set<Size>()
  for turn in 0..candidates.size {
    invariant every list in retired { candidates.keys()[..turn].has(list) }
    invariant is_safe(needs, retired.keys())
    invariant every done, list in candidates.keys()[..turn] {
      retired.has(list) or is_last_left(needs, list, candidates.keys()[..done], retired.keys())
    }

    list = candidates.key_at(turn)
    if due[turn].all(at => needs[at].any(other => other != list and not retired.has(other))) {
      retired.add(list)
    }
  }

  retired
}

fn last_turn(need: [Size], candidates: Set<Size>) -> Size {
  claim result <= candidates.size
  claim every list in need { (candidates.position(list) else candidates.size) <= result }
  claim need.is_empty()
    or any list in need { (candidates.position(list) else candidates.size) == result }

  var last = 0
  for at, list in need {
    invariant if at == 0 {
      last == 0
    } else {
      any each in need[..at] { candidates.position(each) == last }
    }

    last = max(last, candidates.position(list) else return candidates.size)
  }

  last
}

// Retires as many candidates as can go, preferring the earlier ones where there's a tie.
pub fn as_many_as_possible(candidates: Set<Size>, needs: [List<Size>]) -> Set<Size>
    fails TooManyContested {
  proved require every need in needs { need.size > 0 and need.all_distinct(list => list) }

  spec contested_count = contested_among(candidates.keys(), needs).size

  claim fails == (contested_count > 20)
  claim if fails problem { problem.count == contested_count }
  claim if succeeds { is_optimal(result.keys(), candidates.keys(), needs) }

  // A need that has a list that isn't free is met whichever free ones go.
  free = free_candidates(candidates, needs)
  at_risk = needs.filter(need => need.all(list => free.has(list)))
  lists_at_risk = lists_in(at_risk)
  contested = candidates.keys().filter(list => lists_at_risk.has(list))
  proof contest_found(candidates.keys(), needs, free, at_risk, lists_at_risk, contested)
  if contested.size > max_contested { fail TooManyContested { count: contested.size } }

  best = search(contested, at_risk)
  retired = free.filter(list => best.has(list) or not lists_at_risk.has(list))
  proof best_with_free(candidates.keys(), needs, free, at_risk, lists_at_risk, best, retired)
  retired
}

// Returns the candidates that could each be retired alone.
fn free_candidates(candidates: Set<Size>, needs: [List<Size>]) -> Set<Size> {
  proved require every need in needs { need.size > 0 and need.all_distinct(list => list) }

  claim every list: Size { result.has(list) == is_free(candidates.keys(), needs, list) }

  irreplaceable = lists_in(needs.filter(need => need.size == 1))
  prove every list: Size {
    irreplaceable.has(list) == any need in needs { need.size == 1 and need[0] == list }
  }

  prove every list: Size { irreplaceable.has(list) == not is_safe(needs, [list]) }
  candidates.difference(irreplaceable)
}

fn lists_in(needs: [List<Size>]) -> Set<Size> {
  claim every list: Size { result.has(list) == needs.any(need => need.has(list)) }

  var lists = Set<Size>()
  for need in needs { lists.extend(need) }
  lists
}

// Returns as many of `lists` as can go, where the needs have no others.
fn search(lists: [Size], needs: [List<Size>]) -> List<Size> {
  proved require lists.size <= max_contested and lists.all_distinct(list => list)
  proved require every need in needs {
    need.size > 0 and every list in need { lists.has(list) }
  }

  claim is_optimal(result, lists, needs)

  var masks = needs.map(need => to_mask(need, lists))
  spec plain = masks
  prove every at, need in needs { plain[at] > 0 } by {
    prove unmasked(plain[at], lists).has(need[0])
  }

  masks.sort()
  masks.dedup()
  prove every mask in masks { plain.has(mask) }
  best = most_to_retire(lists, masks)
  proof best_by_masks(best, lists, needs, plain, masks)
  best
}

// Returns a number with a bit for each of `lists`, lowest first, which is 1 if the need has it.
fn to_mask(need: [Size], lists: [Size]) -> Int {
  proved require lists.size <= max_contested

  claim 0 <= result < (1 << lists.size)
  claim every list in lists { unmasked(result, lists).has(list) == need.has(list) }

  var mask = 0
  for at, list in reverse lists {
    invariant 0 <= mask < (1 << (lists.size - at))
    invariant every each in lists[at..] { unmasked(mask, lists[at..]).has(each) == need.has(each) }

    mask = 2 * mask + Int(need.has(list))
  }

  mask
}

// Returns as many of `lists` as can go, by trying both fates for the first of them.
//
// The masks are sorted, so needs that have become alike are side by side, and are merged. With n
// lists left there are then under 2^n masks, so each level of the search handles 2^20 at most.
fn most_to_retire(lists: [Size], masks: [Int]) -> List<Size> {
  decreases lists.size
  proved require lists.all_distinct(list => list)
  proved require every mask in masks { 0 < mask < (1 << lists.size) }

  claim is_best(result, lists, masks)

  if masks.is_empty() { return copy lists }

  unmet = masks.filter(mask => mask % 2 == 0).map(mask => mask / 2)

  // allow(deep-input): There are at most 20 lists, and each call has one fewer.
  if_kept = most_to_retire(lists[1..], unmet)
  proof best_by_keeping(lists, masks, unmet, if_kept)
  if masks.has(1) { return if_kept }  // Some need has no other list.

  var rest = masks.map(mask => mask / 2)
  rest.dedup()
  others = most_to_retire(lists[1..], rest)
  proof best_of_both(lists, masks, unmet, rest, if_kept, others)
  if 1 + others.size >= if_kept.size { [lists[0]] + others } else { if_kept }
}

// The claims above are written in terms of these definitions, which are never compiled.

pub spec fn is_safe(needs: [List<Int>], retired: [Int]) -> Bool {
  every need in needs {
    any list in need { not retired.has(list) }
  }
}

// Whether some need has no list but this one, once the `earlier` ones that are retired have gone.
pub spec fn is_last_left(needs: [List<Int>], list: Int, earlier: [Int], retired: [Int]) -> Bool {
  any need in needs {
    every other in need { other == list or (earlier.has(other) and retired.has(other)) }
  }
}

pub spec fn is_free(candidates: [Int], needs: [List<Int>], list: Int) -> Bool {
  candidates.has(list) and is_safe(needs, [list])
}

pub spec fn is_contested(candidates: [Int], needs: [List<Int>], list: Int) -> Bool {
  any need in needs {
    need.has(list) and every other in need { is_free(candidates, needs, other) }
  }
}

pub spec fn contested_among(candidates: [Int], needs: [List<Int>]) -> [Int] {
  claim if candidates.all_distinct(list => list) { result.all_distinct(list => list) }

  candidates.filter(list => is_contested(candidates, needs, list))
}

// Whether our plan is safe, retires only candidates, and is as good as any other safe plan.
pub spec fn is_optimal(ours: [Int], candidates: [Int], needs: [List<Int>]) -> Bool {
  (every list in ours { candidates.has(list) })
    and is_safe(needs, ours)
    and every other: List<Size> {
      if is_safe(needs, other) { is_as_good(candidates, ours, other) }
    }
}

// Whether our plan retires more of these lists than the other, or as many and wins the tie.
pub spec fn is_as_good(order: [Int], ours: [Int], other: [Int]) -> Bool {
  count_in(order, ours) > count_in(order, other)
    or (count_in(order, ours) == count_in(order, other) and wins_tie(order, ours, other))
}

pub spec fn count_in(order: [Int], retired: [Int]) -> Int { order.count(list => retired.has(list)) }

// Whether our plan retires the earliest list on which the two differ, if there is one.
pub spec fn wins_tie(order: [Int], ours: [Int], other: [Int]) -> Bool {
  if order.first_where(list => ours.has(list) != other.has(list)) is some(list) {
    ours.has(list)
  } else {
    true
  }
}
