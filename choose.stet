// Chooses which candidates to retire, knowing nothing of keys or queries.
//
// A need is a group of lists of which at least one has to stay, as the live lists of a needed key
// are.

// Each further contested candidate could double the time that the search takes.
const max_contested = 20

// Retiring as many as possible was refused, because this many candidates were contested.
pub data TooManyContested { count: Size }

TooManyContested is Shown {
  fn text(self) -> Text {
    "{@count} candidates are contested, and the most that can be searched is {max_contested}"
  }
}

// Takes each candidate in turn, and retires it if every need would still have a list.
pub fn in_order(candidates: Set<Size>, needs: [List<Size>]) -> Set<Size> {
  // Only the last of a need's lists to have its turn can leave it with none, so each need is looked
  // at just once. Those that have a list that isn't a candidate go at the end, and are never due.
  var due = List.filled(candidates.size + 1, List<Size>())
  for at, need in needs { due[last_turn(need, candidates)].push(at) }

  var retired = Set<Size>()
  for turn in 0..candidates.size {
    list = candidates.key_at(turn)
    if due[turn].all(at => needs[at].any(other => other != list and not retired.has(other))) {
      retired.add(list)
    }
  }

  retired
}

fn last_turn(need: [Size], candidates: Set<Size>) -> Size {
  var last = 0
  for list in need {
    last = max(last, candidates.position(list) else return candidates.size)
  }

  last
}

// Retires as many candidates as can go, preferring the earlier ones where there's a choice.
pub fn as_many_as_possible(candidates: Set<Size>, needs: [List<Size>]) -> Set<Size>
    fails TooManyContested {
  irreplaceable = Set.of(needs.filter(need => need.size == 1).flatten())
  free = candidates.keys().filter(list => not irreplaceable.has(list))
  is_free = Set.of(free)

  // Any other need has a list that stays whatever is chosen.
  at_risk = needs.filter(need => need.all(list => is_free.has(list)))
  is_contested = Set.of(at_risk.flatten())
  contested = free.filter(list => is_contested.has(list))
  if contested.size > max_contested { fail TooManyContested { count: contested.size } }

  var masks = at_risk.map(need => to_mask(need, contested))
  masks.sort()
  masks.dedup()
  kept = fewest_to_keep(contested, masks)
  Set.of(free.filter(list => not kept.has(list)))
}

// Returns a number with a bit for each of `lists`, lowest first, which is 1 if the need has it.
fn to_mask(need: [Size], lists: [Size]) -> Int {
  var mask = 0
  for list in reverse lists { mask = 2 * mask + Int(need.has(list)) }
  mask
}

// Returns as few of `lists` as meet every need, by trying both fates for the first of them.
//
// The masks are sorted, so needs that have become alike are side by side, and are merged. With n
// lists left there are then under 2^n masks, so each level of the search handles about 2^20 at
// most.
fn fewest_to_keep(lists: [Size], masks: [Int]) -> List<Size> {
  if masks.is_empty() { return [] }

  unmet = masks.filter(mask => mask % 2 == 0).map(mask => mask / 2)
  with_first = [lists[0]] + fewest_to_keep(lists[1..], unmet)
  if masks.has(1) { return with_first }  // Some need has no other list.

  var rest = masks.map(mask => mask / 2)
  rest.dedup()
  without_first = fewest_to_keep(lists[1..], rest)
  if without_first.size <= with_first.size { without_first } else { with_first }
}
