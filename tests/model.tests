// Compares the package with a slow model that searches the lists themselves, and has no regions.
import venn { Containment, NoSuchList, Overlap, Query, Venn }

// There are few ids, so that generated lists often share them. The tag tells apart items that have
// the same id.
type Id = Int where 0 <= it < 12
data Item { id: Id, tag: u8 }

fn split(lists: [List<Item>]) -> Venn<Int, Item> { venn.split(lists, item => Int(item.id)) }

fn has_id(list: [Item], id: Int) -> Bool { list.any(item => item.id == id) }

fn positions(lists: [List<Item>]) -> List<Size> { List.filled_by(lists.size, at => at) }

fn lists_of(lists: [List<Item>], id: Int) -> List<Size> {
  positions(lists).filter(at => has_id(lists[at], id))
}

// The first item with each id, in the order in which they appear.
fn firsts(lists: [List<Item>]) -> List<Item> {
  var found = List<Item>()
  for list in lists {
    for item in list {
      if not has_id(found, item.id) { found.push(item) }
    }
  }

  found
}

fn shared(first: [Item], second: [Item]) -> Int {
  firsts([copy first]).count(item => has_id(second, item.id))
}

test "the regions are the combinations that occur, each with its keys" (lists: List<List<Item>>) {
  ids = firsts(lists).map(item => Int(item.id))
  var combinations = List<List<Size>>()
  for id in ids { combinations.push_unique(lists_of(lists, id)) }

  diagram = split(lists)
  expect diagram.list_count == lists.size and diagram.key_count() == ids.size
  expect diagram.regions.map(region => region.lists) == combinations
  for region in diagram.regions {
    expect region.keys == ids.filter(id => lists_of(lists, id) == region.lists)
    for at in 0..=lists.size { expect region.involves(at) == region.lists.has(at) }
  }

  for id in 0..=12 {
    expect diagram.lists_of(id) == lists_of(lists, id)
    expect diagram.item(id) == firsts(lists).first_where(item => item.id == id)
  }
}

test "the regions that involve a list add up to its distinct count" (lists: List<List<Item>>) {
  diagram = split(lists)
  for at, list in lists {
    distinct = firsts([list]).size
    expect diagram.distinct_count(at) == distinct
    expect diagram.regions.filter(region => region.involves(at)).sum(region => region.keys.size)
      == distinct
  }
}

test "repeating each list's items changes nothing" (lists: List<List<Item>>) {
  repeated = split(lists.map(list => list + list.reversed()))
  plain = split(lists)
  expect repeated.regions.map(region => (region.lists, region.keys))
    == plain.regions.map(region => (region.lists, region.keys))
}

test "overlaps are the keys that two lists share" (lists: List<List<Item>>) {
  diagram = split(lists)
  var expected = List<Overlap>()
  for first, list in lists {
    expect diagram.overlaps_with(first) == lists.map(other => shared(list, other))
    for second, other in lists {
      count = shared(list, other)
      expect diagram.overlap(first, second) == count
      if first < second and count > 0 { expected.push(Overlap { first, second, count }) }
    }
  }

  expect diagram.overlaps() == expected
}

fn check_containments(lists: [List<Item>]) {
  diagram = split(lists)
  var expected = List<Containment>()
  for inner, list in lists {
    for outer, other in lists {
      is_within = list.all(item => has_id(other, item.id))
      expect diagram.is_within(inner, outer) == is_within
      if inner != outer and is_within { expected.push(Containment { inner, outer }) }
    }
  }

  expect diagram.containments() == expected
}

test "a list is within those that have all of its keys" (lists: List<List<Item>>) {
  check_containments(lists)
}

// The package searches a region that has far more lists than another, and walks the rest.
test "that's so when one key is in very many lists" (before: List<Item>, after: List<Item>) {
  common: List<Item> = [Item { id: 0, tag: 0 }]
  check_containments([before + common] + List.filled(100, common) + [after, before + after])
}

test "a list is redundant exactly when dropping it loses no key" (lists: List<List<Item>>) {
  expected = positions(lists).filter(at => {
    var others = copy lists
    _ = others.remove(at)
    firsts(others).size == firsts(lists).size
  })

  diagram = split(lists)
  expect diagram.redundant_lists() == expected
  for at in 0..lists.size { expect diagram.is_redundant(at) == expected.has(at) }
}

test "keys are counted once in each list that has them" (lists: List<List<Item>>) {
  diagram = split(lists)
  ids = firsts(lists).map(item => Int(item.id))
  for count in -1..=lists.size + 1 {
    expect diagram.keys_in_at_least(count) == ids.filter(id => lists_of(lists, id).size >= count)
  }
}

// The model works out a query with sets of ids, where the package tests one region at a time.
fn ids_matching(lists: [List<Item>], query: Query) -> Set<Int> {
  everyone = Set.of(firsts(lists).map(item => Int(item.id)))
  match query {
    :in_list(at) => Set.of(lists[at].map(item => Int(item.id)))
    :negated(part) => everyone.difference(ids_matching(lists, part))
    :all_of(parts) => {
      var ids = copy everyone
      for part in parts { ids.retain_all(ids_matching(lists, part)) }
      ids
    }
    :any_of(parts) => {
      var ids = Set<Int>()
      for part in parts { ids.add_all(ids_matching(lists, part)) }
      ids
    }
  }
}

fn named_lists(query: Query) -> List<Size> {
  match query {
    :in_list(at) => [at]
    :all_of(parts) | :any_of(parts) => parts.flat_map(part => named_lists(part))
    :negated(part) => named_lists(part)
  }
}

// Most generated queries name a list that doesn't exist, so this makes one that doesn't.
fn renumbered(query: Query, list_count: Size) -> Query {
  match query {
    :in_list(at) => :in_list(at % list_count)
    :all_of(parts) => :all_of(parts.map(part => renumbered(part, list_count)))
    :any_of(parts) => :any_of(parts.map(part => renumbered(part, list_count)))
    :negated(part) => :negated(renumbered(part, list_count))
  }
}

fn check_query(lists: [List<Item>], query: Query) {
  diagram = split(lists)
  if named_lists(query).first_where(at => at >= lists.size) is some(list) {
    expect diagram.items_matching(query) fails NoSuchList { list, list_count: lists.size }
    expect diagram.count_matching(query) fails NoSuchList { list, list_count: lists.size }
    return
  }

  ids = ids_matching(lists, query)
  expect diagram.items_matching(query) == firsts(lists).filter(item => ids.has(item.id))
  expect diagram.count_matching(query) == ids.size
}

test "a query gives what set operations on the lists give" (lists: List<List<Item>>, query: Query) {
  check_query(lists, query)
  if not lists.is_empty() { check_query(lists, renumbered(query, lists.size)) }
}
