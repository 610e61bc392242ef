// Compares the package with a slow model that searches the lists themselves, and has no regions.
import venn { Containment, Overlap, Venn }

// There are few ids, so that generated lists often share them. The tag tells apart items that have
// the same id.
type Id = Int where 0 <= it < 12
data Item { id: Id, tag: u8 }

fn split(lists: [List<Item>]) -> Venn<Int, Item> { venn.split(lists, item => Int(item.id)) }

fn has_id(list: [Item], id: Int) -> Bool { list.any(item => item.id == id) }

fn positions(lists: [List<Item>]) -> List<Size> { List.filled_by(lists.size, at => at) }

fn lists_of(lists: [List<Item>], id: Int) -> List<Size> {
  positions(lists).filter(at => has_id(lists[at], id))
}

// The first item with each id, in the order in which they appear.
fn firsts(lists: [List<Item>]) -> List<Item> {
  var found = List<Item>()
  for list in lists {
    for item in list {
      if not has_id(found, item.id) { found.push(item) }
    }
  }

  found
}

fn shared(first: [Item], second: [Item]) -> Int {
  firsts([copy first]).count(item => has_id(second, item.id))
}

test "the regions are the combinations that occur, each with its keys" (lists: List<List<Item>>) {
  ids = firsts(lists).map(item => Int(item.id))
  var combinations = List<List<Size>>()
  for id in ids { combinations.push_unique(lists_of(lists, id)) }

  diagram = split(lists)
  expect diagram.list_count == lists.size and diagram.key_count() == ids.size
  expect diagram.regions.map(region => region.lists) == combinations
  for region in diagram.regions {
    expect region.keys == ids.filter(id => lists_of(lists, id) == region.lists)
    for at in 0..=lists.size { expect region.involves(at) == region.lists.has(at) }
  }

  for id in 0..=12 {
    expect diagram.lists_of(id) == lists_of(lists, id)
    expect diagram.item(id) == firsts(lists).first_where(item => item.id == id)
  }
}

test "the regions that involve a list add up to its distinct count" (lists: List<List<Item>>) {
  diagram = split(lists)
  for at, list in lists {
    distinct = firsts([list]).size
    expect diagram.distinct_count(at) == distinct
    expect diagram.regions.filter(region => region.involves(at)).sum(region => region.keys.size)
      == distinct
  }
}

test "repeating each list's items changes nothing" (lists: List<List<Item>>) {
  repeated = split(lists.map(list => list + list.reversed()))
  plain = split(lists)
  expect repeated.regions.map(region => (region.lists, region.keys))
    == plain.regions.map(region => (region.lists, region.keys))
}

test "overlaps are the keys that two lists share" (lists: List<List<Item>>) {
  diagram = split(lists)
  var expected = List<Overlap>()
  for first, list in lists {
    expect diagram.overlaps_with(first) == lists.map(other => shared(list, other))
    for second, other in lists {
      count = shared(list, other)
      expect diagram.overlap(first, second) == count
      if first < second and count > 0 { expected.push(Overlap { first, second, count }) }
    }
  }

  expect diagram.overlaps() == expected
}

test "a list is within those that have all of its keys" (lists: List<List<Item>>) {
  diagram = split(lists)
  var expected = List<Containment>()
  for inner, list in lists {
    for outer, other in lists {
      is_within = list.all(item => has_id(other, item.id))
      expect diagram.is_within(inner, outer) == is_within
      if inner != outer and is_within { expected.push(Containment { inner, outer }) }
    }
  }

  expect diagram.containments() == expected
}

test "a list is redundant exactly when dropping it loses no key" (lists: List<List<Item>>) {
  expected = positions(lists).filter(at => {
    var others = copy lists
    _ = others.remove(at)
    firsts(others).size == firsts(lists).size
  })

  diagram = split(lists)
  expect diagram.redundant_lists() == expected
  for at in 0..lists.size { expect diagram.is_redundant(at) == expected.has(at) }
}
