// Compares the package with a slow model that searches the lists themselves, and has no regions.
import random
import venn {
  Aim, CandidateIsReference, Containment, Kept, ListChosenTwice, NoSuchList, Overlap, Plan,
  PlanRequest, Query, Retired, Share, TooManyContested, Venn,
}

// There are few ids, so that generated lists often share them. The tag tells apart items that have
// the same id.
type Id = Int where 0 <= it < 12
data Item { id: Id, tag: u8 }

fn split(lists: [List<Item>]) -> Venn<Int, Item> { venn.split(lists, item => Int(item.id)) }

fn has_id(list: [Item], id: Int) -> Bool { list.any(item => item.id == id) }

fn positions(lists: [List<Item>]) -> List<Size> { List.filled_by(lists.size, at => at) }

fn lists_of(lists: [List<Item>], id: Int) -> List<Size> {
  positions(lists).filter(at => has_id(lists[at], id))
}

// The first item with each id, in the order in which they appear.
fn firsts(lists: [List<Item>]) -> List<Item> {
  var found = List<Item>()
  for list in lists {
    for item in list {
      if not has_id(found, item.id) { found.push(item) }
    }
  }

  found
}

fn shared(first: [Item], second: [Item]) -> Int {
  firsts([copy first]).count(item => has_id(second, item.id))
}

// A diagram, with the lists that it should be of, and the item that it should have for each key, in
// their order.
data Subject { diagram: Venn<Int, Item>, lists: List<List<Item>>, items: List<Item> }

fn Subject.of(lists: [List<Item>]) -> Subject {
  Subject { diagram: split(lists), lists, items: firsts(lists) }
}

fn check_regions(subject: Subject) {
  Subject { diagram, lists, items } = subject
  ids = items.map(item => Int(item.id))
  var combinations = List<List<Size>>()
  for id in ids { combinations.push_unique(lists_of(lists, id)) }

  expect diagram.list_count == lists.size and diagram.key_count() == ids.size
  expect diagram.regions.map(region => region.lists) == combinations
  for region in diagram.regions {
    expect region.keys == ids.filter(id => lists_of(lists, id) == region.lists)
    for at in 0..=lists.size { expect region.involves(at) == region.lists.has(at) }
  }

  for id in 0..=12 {
    expect diagram.lists_of(id) == lists_of(lists, id)
    expect diagram.item(id) == items.first_where(item => item.id == id)
  }
}

test "the regions are the combinations that occur, each with its keys" (lists: List<List<Item>>) {
  check_regions(Subject.of(lists))
}

fn check_distinct_counts(subject: Subject) {
  Subject { diagram, lists, .. } = subject
  for at, list in lists {
    distinct = firsts([list]).size
    expect diagram.distinct_count(at) == distinct
    expect diagram.regions.filter(region => region.involves(at)).sum(region => region.keys.size)
      == distinct
  }
}

test "the regions that involve a list add up to its distinct count" (lists: List<List<Item>>) {
  check_distinct_counts(Subject.of(lists))
}

test "repeating each list's items changes nothing" (lists: List<List<Item>>) {
  repeated = split(lists.map(list => list + list.reversed()))
  plain = split(lists)
  expect repeated.regions.map(region => (region.lists, region.keys))
    == plain.regions.map(region => (region.lists, region.keys))
}

fn check_overlaps(subject: Subject) {
  Subject { diagram, lists, .. } = subject
  var expected = List<Overlap>()
  for first, list in lists {
    expect diagram.overlaps_with(first) == lists.map(other => shared(list, other))
    for second, other in lists {
      count = shared(list, other)
      expect diagram.overlap(first, second) == count
      if first < second and count > 0 { expected.push(Overlap { first, second, count }) }
    }
  }

  expect diagram.overlaps() == expected
}

test "overlaps are the keys that two lists share" (lists: List<List<Item>>) {
  check_overlaps(Subject.of(lists))
}

fn check_containments(subject: Subject) {
  Subject { diagram, lists, .. } = subject
  var expected = List<Containment>()
  for inner, list in lists {
    for outer, other in lists {
      is_within = list.all(item => has_id(other, item.id))
      expect diagram.is_within(inner, outer) == is_within
      if inner != outer and is_within { expected.push(Containment { inner, outer }) }
    }
  }

  expect diagram.containments() == expected
}

test "a list is within those that have all of its keys" (lists: List<List<Item>>) {
  check_containments(Subject.of(lists))
}

// The package searches a region that has far more lists than another, and walks the rest.
test "that's so when one key is in very many lists" (before: List<Item>, after: List<Item>) {
  common: List<Item> = [Item { id: 0, tag: 0 }]
  lists = [before + common] + List.filled(100, common) + [after, before + after]
  check_containments(Subject.of(lists))
}

fn check_redundant_lists(subject: Subject) {
  Subject { diagram, lists, .. } = subject
  expected = positions(lists).filter(at => {
    var others = copy lists
    _ = others.remove(at)
    firsts(others).size == firsts(lists).size
  })

  expect diagram.redundant_lists() == expected
  for at in 0..lists.size { expect diagram.is_redundant(at) == expected.has(at) }
}

test "a list is redundant exactly when dropping it loses no key" (lists: List<List<Item>>) {
  check_redundant_lists(Subject.of(lists))
}

fn check_at_least(subject: Subject) {
  Subject { diagram, lists, items } = subject
  ids = items.map(item => Int(item.id))
  for count in -1..=lists.size + 1 {
    expect diagram.keys_in_at_least(count) == ids.filter(id => lists_of(lists, id).size >= count)
  }
}

test "keys are counted once in each list that has them" (lists: List<List<Item>>) {
  check_at_least(Subject.of(lists))
}

// The model works out a query with sets of ids, where the package tests one region at a time.
fn ids_matching(lists: [List<Item>], query: Query) -> Set<Int> {
  everyone = Set.of(firsts(lists).map(item => Int(item.id)))
  match query {
    :in_list(at) => Set.of(lists[at].map(item => Int(item.id)))
    :negated(part) => everyone.difference(ids_matching(lists, part))
    :all_of(parts) => {
      var ids = copy everyone
      for part in parts { ids.retain_all(ids_matching(lists, part)) }
      ids
    }
    :any_of(parts) => {
      var ids = Set<Int>()
      for part in parts { ids.add_all(ids_matching(lists, part)) }
      ids
    }
  }
}

fn named_lists(query: Query) -> List<Size> {
  match query {
    :in_list(at) => [at]
    :all_of(parts) | :any_of(parts) => parts.flat_map(part => named_lists(part))
    :negated(part) => named_lists(part)
  }
}

// Most generated queries name a list that doesn't exist, so this makes one that doesn't.
fn renumbered(query: Query, list_count: Size) -> Query {
  match query {
    :in_list(at) => :in_list(at % list_count)
    :all_of(parts) => :all_of(parts.map(part => renumbered(part, list_count)))
    :any_of(parts) => :any_of(parts.map(part => renumbered(part, list_count)))
    :negated(part) => :negated(renumbered(part, list_count))
  }
}

fn check_query(subject: Subject, query: Query) {
  Subject { diagram, lists, items } = subject
  if named_lists(query).first_where(at => at >= lists.size) is some(list) {
    expect diagram.items_matching(query) fails NoSuchList { list, list_count: lists.size }
    expect diagram.count_matching(query) fails NoSuchList { list, list_count: lists.size }
    return
  }

  ids = ids_matching(lists, query)
  expect diagram.items_matching(query) == items.filter(item => ids.has(item.id))
  expect diagram.count_matching(query) == ids.size
}

test "a query gives what set operations on the lists give" (lists: List<List<Item>>, query: Query) {
  subject = Subject.of(lists)
  check_query(subject, query)
  if not lists.is_empty() { check_query(subject, renumbered(query, lists.size)) }
}

// The live lists that have this id, once the `retired` ones are gone.
fn live_lists(lists: [List<Item>], request: PlanRequest, retired: [Size], id: Int) -> List<Size> {
  lists_of(lists, id).filter(at => not request.references.has(at) and not retired.has(at))
}

fn needed_ids(lists: [List<Item>], request: PlanRequest) -> List<Int> {
  matching = ids_matching(lists, request.who_matters)
  firsts(lists)
    .map(item => Int(item.id))
    .filter(id => matching.has(id) and not live_lists(lists, request, [], id).is_empty())
}

// Each way to retire some of the candidates. Of any two, the one that comes first retires the
// earliest candidate on which they differ.
fn choices(candidates: [Size]) -> List<List<Size>> {
  first = candidates.first() else return [[]]
  rest = choices(candidates[1..])
  rest.map(choice => [first] + choice) + rest
}

fn lists_to_retire(lists: [List<Item>], request: PlanRequest) -> List<Size> {
  needed = needed_ids(lists, request)
  var candidates = List<Size>(), best = List<Size>()
  for list in request.candidates { candidates.push_unique(list) }
  match request.aim {
    :in_my_order => for list in candidates {
      if needed.all(id => live_lists(lists, request, best + [list], id).size > 0) {
        best.push(list)
      }
    }
    :as_many_as_possible => for choice in choices(candidates) {
      if choice.size > best.size
          and needed.all(id => live_lists(lists, request, choice, id).size > 0) {
        best = choice
      }
    }
  }

  best
}

fn model_plan(lists: [List<Item>], items: [Item], request: PlanRequest) -> Plan<Int, Item> {
  needed = needed_ids(lists, request)
  retired = lists_to_retire(lists, request)
  kept = positions(lists).filter(at => request.candidates.has(at) and not retired.has(at))
  Plan {
    retired: retired.sorted().map(list => {
      heirs = firsts([lists[list]]).map(item => live_lists(lists, request, retired, item.id).min())
      shares =
        positions(lists).map(at => Share { list: at, count: heirs.count(heir => heir == at) })
      Retired {
        list,
        remaining: shares.filter(share => share.count > 0),
        let_go: heirs.count(heir => heir is none),
      }
    }),
    kept: kept.map(list => Kept {
      list,
      keys: items
        .map(item => Int(item.id))
        .filter(id => needed.has(id) and live_lists(lists, request, retired, id) == [list]),
    }),
    let_go: items.filter(item => {
      not live_lists(lists, request, [], item.id).is_empty()
        and live_lists(lists, request, retired, item.id).is_empty()
    }),
  }
}

fn check_plan(subject: Subject, request: PlanRequest) {
  Subject { diagram, lists, items } = subject
  named = request.candidates + request.references + named_lists(request.who_matters)
  if named.first_where(at => at >= lists.size) is some(list) {
    expect diagram.plan(request) fails NoSuchList { list, list_count: lists.size }
  } else if request.candidates.first_where(at => request.references.has(at)) is some(list) {
    expect diagram.plan(request) fails CandidateIsReference { list }
  } else {
    expect diagram.plan(request) == model_plan(lists, items, request)
  }
}

// Most generated requests are refused, so this also tries two that are likelier to get a plan.
fn check_plans_like(subject: Subject, request: PlanRequest) {
  lists = subject.lists
  check_plan(subject, request)
  if lists.is_empty() { return }

  candidates = request.candidates.map(at => Size(at % lists.size))
  references = request.references.map(at => Size(at % lists.size))
  who_matters = renumbered(request.who_matters, lists.size)
  check_plan(subject, PlanRequest { candidates, references, who_matters, aim: request.aim })
  check_plan(subject, PlanRequest {
    candidates,
    references: references.filter(at => not candidates.has(at)),
    who_matters,
    aim: request.aim,
  })
}

// The model tries every choice of candidates, so there are few lists.
type FewLists = List<List<Item>> where it.size <= 8

test "a plan is the one that trying every choice gives" (lists: FewLists, request: PlanRequest) {
  check_plans_like(Subject.of(lists), request)
}

// Generated lists seldom make the choice hard. Here each id is on a few lists, and most lists are
// candidates, so many are contested.
fn tangle(seed: u64, aim: Aim) -> (List<List<Item>>, PlanRequest) {
  var rng = random.new(seed), lists = List.filled(9, List<Item>())
  for id in 0..12 {
    for tag in 0..2 + rng.below(3) { lists[rng.below(9)].push(Item { id, tag: u8(tag) }) }
  }

  var order = positions(lists)
  rng.shuffle(edit order)
  (
    lists,
    PlanRequest {
      candidates: order[..7 + rng.below(2)],
      references: order[8..8 + rng.below(2)],
      who_matters: if rng.below(2) == 0 { :all_of([]) } else { :negated(:in_list(rng.below(9))) },
      aim,
    },
  )
}

test "that's so when the lists are tangled" (seed: u64, aim: Aim) {
  (lists, request) = tangle(seed, aim)
  check_plan(Subject.of(lists), request)
}

test "a refusal gives the number of contested candidates" (seed: u64) {
  (lists, request) = tangle(seed, :as_many_as_possible)
  needed = needed_ids(lists, request)
  free = request.candidates.filter(list => {
    needed.all(id => not live_lists(lists, request, [list], id).is_empty())
  })

  contested = free.count(list => needed.any(id => {
    has_id(lists[list], id) and live_lists(lists, request, [], id).all(at => free.has(at))
  }))

  // These 21 more share a key of their own, so they're all contested.
  ids = lists.map(list => list.map(item => Int(item.id))) + List.filled(21, [-1].list())
  candidates = request.candidates + List.filled_by(21, at => Size(lists.size + at))
  expect venn
    .split(ids, id => id)
    .plan(PlanRequest { ..request, candidates }) fails TooManyContested { count: contested + 21 }
}

// The model chooses from the lists themselves, and keeps the items of the keys that are on them.
fn Subject.select(self, chosen: [Size]) -> Subject {
  lists = chosen.map(at => @lists[at])
  items = @items.filter(item => lists.any(list => has_id(list, item.id)))
  Subject { diagram: @diagram.select(chosen), lists, items }
}

// Most generated choices are refused, so this makes one that isn't.
fn valid_choice(named: [Size], list_count: Size) -> List<Size> {
  var chosen = List<Size>()
  if list_count > 0 {
    for at in named { chosen.push_unique(at % list_count) }
  }

  chosen
}

fn check_everything(subject: Subject, request: PlanRequest) {
  check_regions(subject)
  check_distinct_counts(subject)
  check_overlaps(subject)
  check_containments(subject)
  check_redundant_lists(subject)
  check_at_least(subject)
  check_query(subject, request.who_matters)
  if not subject.lists.is_empty() {
    check_query(subject, renumbered(request.who_matters, subject.lists.size))
  }

  check_plans_like(subject, request)
}

test "chosen lists answer every question, and so do those that they came from" (
  lists: FewLists,
  first: List<Size>,
  second: List<Size>,
  request: PlanRequest,
) {
  full = Subject.of(lists)
  few = full.select(valid_choice(first, lists.size))
  fewer = few.select(valid_choice(second, few.lists.size))
  for subject in [fewer, few, full] { check_everything(subject, request) }
}

test "that's so when the chosen lists are tangled" (seed: u64, aim: Aim) {
  (lists, request) = tangle(seed, aim)
  check_everything(Subject.of(lists).select(request.candidates), request)
}

test "a choice is refused for a missing list, or else for a repeat" (
  lists: FewLists,
  named: List<u8>,
) {
  // A few of these positions don't exist.
  chosen = named.map(at => Size(at % (lists.size + 2)))
  diagram = split(lists)
  repeat = List.filled_by(chosen.size, at => at).first_where(at => chosen[..at].has(chosen[at]))
  if chosen.first_where(at => at >= lists.size) is some(list) {
    expect diagram.select(chosen) fails NoSuchList { list, list_count: lists.size }
  } else if repeat.map(at => chosen[at]) is some(list) {
    expect diagram.select(chosen) fails ListChosenTwice { list }
  } else {
    expect diagram.select(chosen).list_count == chosen.size
  }
}
