// Splits the items of many lists into regions, by exactly which lists contain them.
//
// A list is known by its position among those that were given to `split`. Keys and regions come in
// the order in which they first appear, reading the lists from the first to the last.

pub module

// The keys that are in all of `lists`, and in no other list.
pub type Region<K: Key + Owned> {
  pub readonly lists: List<Size>,  // These are in ascending order.
  pub readonly keys: List<K>,
}

// The first item that had some key, and the position of that key's region.
type Member<T: Owned> { item: T, region: Size }

// Which keys are in which lists. It holds its own copies, and never changes once it's made.
pub type Venn<K: Key + Owned, T: Owned> {
  pub readonly list_count: Size,
  pub readonly regions: List<Region<K>>,
  members: Map<K, Member<T>>,
  involving: List<List<Size>>,  // For each list, the positions of the regions that involve it.
}

// Two lists, with `first` before `second`, and how many keys are in both.
pub data Overlap { first: Size, second: Size, count: Int }

// Two different lists, where every key of `inner` is also in `outer`.
pub data Containment { inner: Size, outer: Size }

// A condition on the lists that a key is in. `all_of` is "and", `any_of` is "or" and `negated` is
// "not". An empty `all_of` matches every key, and an empty `any_of` matches none.
pub type Query = in_list(Size) | all_of(List<Query>) | any_of(List<Query>) | negated(Query)

// A query named a list that wasn't among those that were split.
pub data NoSuchList { list: Size, list_count: Size }

NoSuchList is Shown {
  fn text(self) -> Text {
    "the query names list {@list}, but lists count from 0 and the number of them is {@list_count}"
  }
}

// Groups the items' keys by the lists that they're in. It calls `key_of` once for each item, and
// passes on its failure.
pub fn split<K: Key + Copy + Owned, T: Copy + Owned, E>(
  lists: [List<T>],
  key_of: fn(T) -> K fails E,
) -> Venn<K, T> fails E {
  var sightings = Map<K, Sighting<T>>()
  for list, items in lists {
    for item in items { note_sighting(edit sightings, key_of(item), item, list) }
  }

  group(sightings, lists.size)
}

// The first item that had some key, and the lists that the key has been seen in so far.
type Sighting<T: Owned> { item: T, lists: List<Size> }

fn note_sighting<K: Key + Copy + Owned, T: Copy + Owned>(
  edit sightings: Map<K, Sighting<T>>,
  take key: K,
  item: T,
  list: Size,
) {
  if edit sightings.get(key) is some(sighting) {
    // The lists are read in order, so a repeat finds its own list at the end.
    if sighting.lists.last() != list { sighting.lists.push(list) }
  } else {
    sightings.put(key, Sighting { item, lists: [list] })
  }
}

fn group<K: Key + Copy + Owned, T: Copy + Owned>(
  take sightings: Map<K, Sighting<T>>,
  list_count: Size,
) -> Venn<K, T> {
  var regions = List<Region<K>>(), members = Map<K, Member<T>>()
  var positions = Map<List<Size>, Size>()
  for (key, sighting) in take sightings.into_list() {
    region = positions.get_or_insert(sighting.lists, regions.size)
    if region == regions.size { regions.push(Region { lists: sighting.lists, keys: [] }) }
    regions[region].keys.push(key)
    members.put(key, Member { item: sighting.item, region })
  }

  Venn { list_count, members, involving: index_by_list(regions, list_count), regions }
}

fn index_by_list<K: Key + Owned>(regions: [Region<K>], list_count: Size) -> List<List<Size>> {
  var involving = List.filled(list_count, List<Size>())
  for at, region in regions {
    for list in region.lists { involving[list].push(at) }
  }

  involving
}

// Returns whether this region's keys are in the list.
pub fn Region.involves(self, list: Size) -> Bool {
  @lists.get(@lists.partition_point(other => other < list)) == list
}

// Returns how many different keys there are in all the lists together.
pub fn Venn.key_count(self) -> Size { @members.size }

// Returns the lists that have this key, in ascending order. There are none for an unknown key.
pub fn Venn.lists_of(self, key: read K) -> [Size] {
  from self

  member = @members.get(key) else return []
  @regions[member.region].lists
}

// Returns the first item that had this key.
pub fn Venn.item(self, key: read K) -> read T? {
  from self

  (try @members.get(key)).item
}

// Returns how many different keys the list has.
pub fn Venn.distinct_count(self, list: Size) -> Int {
  require list < @list_count

  @involving[list].sum(at => @regions[at].keys.size)
}

// Returns how many keys are in both lists.
pub fn Venn.overlap(self, first: Size, second: Size) -> Int {
  require first < @list_count, second < @list_count

  @involving[first].sum(at => if @regions[at].involves(second) {
    @regions[at].keys.size
  } else {
    0
  })
}

// Returns the list's overlap with each list in turn, including itself.
pub fn Venn.overlaps_with(self, list: Size) -> List<Int> {
  require list < @list_count

  var counts = List.filled(@list_count, 0)
  for at in @involving[list] {
    region = @regions[at]
    for other in region.lists { counts[other] += region.keys.size }
  }

  counts
}

// Returns each pair of lists that share a key, in ascending order.
pub fn Venn.overlaps(self) -> List<Overlap> {
  var overlaps = List<Overlap>()
  for first in 0..@list_count {
    counts = @overlaps_with(first)
    for second in first + 1..@list_count {
      if counts[second] > 0 {
        overlaps.push(Overlap { first, second, count: counts[second] })
      }
    }
  }

  overlaps
}

// Returns whether every key of `inner` is also in `outer`. An empty list is within every list.
pub fn Venn.is_within(self, inner: Size, outer: Size) -> Bool {
  require inner < @list_count, outer < @list_count

  @involving[inner].all(at => @regions[at].involves(outer))
}

// Returns each case of a list that's within another, in ascending order. Two lists with the same
// keys are each within the other.
pub fn Venn.containments(self) -> List<Containment> {
  var containments = List<Containment>()
  for inner in 0..@list_count {
    counts = @overlaps_with(inner)
    for outer, count in counts {
      if outer != inner and count == counts[inner] {
        containments.push(Containment { inner, outer })
      }
    }
  }

  containments
}

// Returns whether the list has no key of its own, so that dropping it alone would lose no key.
pub fn Venn.is_redundant(self, list: Size) -> Bool {
  require list < @list_count

  @involving[list].all(at => @regions[at].lists.size > 1)
}

// Returns the redundant lists, in ascending order. Any one of them can be dropped, but dropping
// several may lose keys, since they may be all that covers each other.
pub fn Venn.redundant_lists(self) -> List<Size> {
  var lists = List<Size>()
  for list in 0..@list_count {
    if @is_redundant(list) { lists.push(list) }
  }

  lists
}

// Returns the keys that are in `count` lists or more.
pub fn Venn.keys_in_at_least<K: Key + Copy + Owned, T: Owned>(self, count: Int) -> List<K> {
  var keys = List<K>()
  for key, member in @members {
    if @regions[member.region].lists.size >= count { keys.push(key) }
  }

  keys
}

// Returns the first item for each key that matches the query.
pub fn Venn.items_matching<K: Key + Owned, T: Copy + Owned>(self, query: Query) -> List<T>
    fails NoSuchList {
  query.check(@list_count)
  is_chosen = @regions.map(region => region.matches(query))
  var items = List<T>()
  for _, member in @members {
    if is_chosen[member.region] { items.push(member.item) }
  }

  items
}

// Returns how many keys match the query, without visiting them.
pub fn Venn.count_matching(self, query: Query) -> Int fails NoSuchList {
  query.check(@list_count)
  @regions.sum(region => if region.matches(query) { region.keys.size } else { 0 })
}

// If an unknown list counted as empty, a slip in "not on the opt-out list" would match everyone.
fn Query.check(self, list_count: Size) fails NoSuchList {
  match self {
    :in_list(list) => if list >= list_count { fail NoSuchList { list, list_count } }
    :all_of(parts) | :any_of(parts) => for part in parts { part.check(list_count) }
    :negated(part) => part.check(list_count)
  }
}

fn Region.matches(self, query: Query) -> Bool {
  match query {
    :in_list(list) => @involves(list)
    :all_of(parts) => parts.all(part => @matches(part))
    :any_of(parts) => parts.any(part => @matches(part))
    :negated(part) => not @matches(part)
  }
}
