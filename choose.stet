// Chooses which candidates to retire, knowing nothing of keys or queries.
//
// A need is a group of lists of which at least one has to stay, as the live lists of a needed key
// are.

// Takes each candidate in turn, and retires it if every need would still have a list.
pub fn in_order(candidates: Set<Size>, needs: [List<Size>]) -> Set<Size> {
  // Only the last of a need's lists to have its turn can leave it with none, so each need is looked
  // at just once. Those that have a list that isn't a candidate go at the end, and are never due.
  var due = List.filled(candidates.size + 1, List<Size>())
  for at, need in needs { due[last_turn(need, candidates)].push(at) }

  var retired = Set<Size>()
  for turn in 0..candidates.size {
    list = candidates.key_at(turn)
    if due[turn].all(at => needs[at].any(other => other != list and not retired.has(other))) {
      retired.add(list)
    }
  }

  retired
}

fn last_turn(need: [Size], candidates: Set<Size>) -> Size {
  var last = 0
  for list in need {
    last = max(last, candidates.position(list) else return candidates.size)
  }

  last
}
