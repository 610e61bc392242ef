// Splits the items of many lists into regions, by exactly which lists contain them.
//
// A list is known by its position among those that were given to `split`. Keys and regions come in
// the order in which they first appear, reading the lists from the first to the last. A diagram
// from `select` numbers its lists afresh, and its keys keep the order that they had.

pub module

part keys, plan, query, select
part proofs/keys, proofs/plan, proofs/query, proofs/select, proofs/venn

// The keys that are in all of `lists`, and in no other list.
pub type Region<K: Key + Owned> {
  pub readonly lists: List<Size>,  // These are in ascending order.
  pub readonly keys: List<K>,
}
  claim is_ascending(@lists)

// The first item that had some key, and the position of that key's region.
type Member<T: Owned> { item: T, region: Size }

// Which keys are in which lists. It holds its own copies, and never changes once it's made.
pub type Venn<K: Key + Copy + Owned, T: Copy + Owned> {
  pub readonly list_count: Size,
  pub readonly regions: List<Region<K>>,
  members: Map<K, Member<T>>,
  involving: List<List<Size>>,  // For each list, the positions of the regions that involve it.
  pub readonly source: ProofOnly<List<List<K>>>,  // The key of each item in each list.
}
  claim @source.size == @list_count
  // A key is known exactly when some list has it, and it refers to the region for its lists.
  claim every key: K { @members.has(key) == (lists_with(@source, key).size > 0) }
  claim every keys in @source {
    every key in keys { @members.keys().has(key) }
  }
  claim every key, member in @members {
    member.region < @regions.size and @regions[member.region].lists == lists_with(@source, key)
  }
  // A region has all of the keys that are in exactly its lists, and has at least one.
  claim every region in @regions {
    region.keys.size > 0
      and region.keys == @members.keys().filter(key => lists_with(@source, key) == region.lists)
  }
  claim @regions.all_distinct(region => region.lists)
  // Regions are in the order of their first keys. `split` and `select` each claim the keys' order.
  claim @regions.map(region => region.lists)
    == distinct(@members.keys().map(key => lists_with(@source, key)))
  claim @involving.size == @list_count
  claim every list, positions in @involving { positions == regions_with(@regions, list) }

// Two lists, with `first` before `second`, and how many keys are in both.
pub data Overlap { first: Size, second: Size, count: Int }

// Two different lists, where every key of `inner` is also in `outer`.
pub data Containment { inner: Size, outer: Size }

// A query, a request for a plan or a choice of lists named a list that the diagram doesn't have.
pub data NoSuchList { list: Size, list_count: Size }

NoSuchList is Shown {
  fn text(self) -> Text {
    "there is no list {@list}; lists count from 0 and the number of them is {@list_count}"
  }
}

// Groups the items' keys by the lists that they're in. It calls `key_of` once for each item, and
// passes on its failure.
pub fn split<K: Key + Copy + Owned, T: Copy + Owned, E>(
  lists: [List<T>],
  key_of: fn(T) -> K fails E,
) -> Venn<K, T> fails E {
  claim never panics
  claim terminates

  // This only says something where the key function can fail, as it can in proved.stet.
  claim succeeds == every items in lists {
    every item in items { key_of(item) succeeds }
  }

  claim if succeeds {
    result.source == lists.map(items => items.map(item => key_of(item)))
  }

  // The keys are in the order in which they first appear.
  claim if succeeds { result.all_keys() == distinct(joined(result.source)) }

  claim if succeeds {
    every key: K {
      if result.item(key) is some(item) { key_of(item) == key }
    }
  }

  // The item for a key is the first that has it.
  claim if succeeds {
    every key: K {
      if result.item(key) is some(item) {
        is_first(item, key, joined(lists), joined(result.source))
      }
    }
  }

  var sightings = Map<K, Sighting<T>>()
  spec var source = List<List<K>>()
  for list, items in lists {
    invariant source == lists[..list].map(items => items.map(item => key_of(item)))

    // Each sighting holds an item that has its key.
    invariant every key, sighting in sightings { key_of(sighting.item) == key }

    // It also names exactly those of the lists read so far that have the key.
    invariant agrees(sightings, key => lists_with(source, key))

    // The keys are in the order in which they first appeared, each with its first item.
    invariant sightings.keys() == distinct(joined(source))
    invariant joined(source).size == joined(lists[..list]).size
    invariant every key, sighting in sightings {
      is_first(sighting.item, key, joined(lists[..list]), joined(source))
    }

    spec var keys = List<K>()
    for at, item in items {
      invariant keys == items[..at].map(each => key_of(each))
      invariant sightings.keys() == distinct(joined(source) + keys)
      invariant every key, sighting in sightings {
        is_first(sighting.item, key, joined(lists[..list]) + items[..at], joined(source) + keys)
      }

      invariant every key, sighting in sightings { key_of(sighting.item) == key }
      invariant agrees(
        sightings,
        key => lists_with(source, key) + if keys.has(key) { [list] } else { [] },
      )

      key = key_of(item)
      proof distinct_with(joined(source) + keys, key)
      spec keys = keys + [key]
      note_sighting(edit sightings, key, item, list)
    }

    spec source = source + [keys]
  }

  group(sightings, lists.size, proof_only(source))
}

// The first item that had some key, and the lists that the key has been seen in so far.
type Sighting<T: Owned> { item: T, lists: List<Size> }

fn note_sighting<K: Key + Copy + Owned, T: Copy + Owned>(
  edit sightings: Map<K, Sighting<T>>,
  take key: K,
  item: T,
  list: Size,
) {
  claim seen_in(sightings, old key) == with_last(seen_in(old sightings, old key), list)
  claim every other: K {
    other == old key or seen_in(sightings, other) == seen_in(old sightings, other)
  }

  claim every other: K {
    sightings.has(other) == (other == old key or (old sightings).has(other))
  }

  claim sightings.keys()
    == (old sightings).keys() + if (old sightings).has(old key) { [] } else { [old key] }

  if edit sightings.get(key) is some(sighting) {
    // The lists are read in order, so a repeat finds its own list at the end.
    if sighting.lists.last() != list { sighting.lists.push(list) }
  } else {
    sightings.put(key, Sighting { item, lists: [list] })
  }
}

// Puts each key in the region for its lists, which is made when its first key turns up.
fn group<K: Key + Copy + Owned, T: Copy + Owned>(
  take sightings: Map<K, Sighting<T>>,
  list_count: Size,
  source: ProofOnly<List<List<K>>>,
) -> Venn<K, T> {
  proved require source.size == list_count and agrees(sightings, known => lists_with(source, known))
  proved require every keys in source {
    every key in keys { sightings.keys().has(key) }
  }

  claim result.source == source
  claim result.members.keys() == (old sightings).keys()
  claim every key, member in result.members {
    (old sightings).get(key) is some(sighting) and identical(member.item, sighting.item)
  }

  var regions = List<Region<K>>(), members = Map<K, Member<T>>()
  var positions = Map<List<Size>, Size>()
  for at, (key, sighting) in take sightings.into_list() {
    invariant members.keys() == (old sightings).keys()[..at]
    invariant every known, member in members {
      (old sightings).get(known) is some(seen) and identical(member.item, seen.item)
    }

    invariant every lists, position in positions {
      position < regions.size and regions[position].lists == lists
    }

    invariant every position, region in regions { positions.get(region.lists) == position }
    invariant regions.map(region => region.lists)
      == distinct(members.keys().map(known => lists_with(source, known)))
    invariant every known, member in members {
      member.region < regions.size and regions[member.region].lists == lists_with(source, known)
    }

    invariant every region in regions {
      region.keys.size > 0
        and region.keys == members.keys().filter(known => lists_with(source, known) == region.lists)
    }

    spec before = members.keys()
    spec added = key
    spec combinations = regions.map(each => each.lists)
    proof distinct_with(before.map(known => lists_with(source, known)), lists_with(source, key))
    prove sighting.lists == lists_with(source, key)
    prove not members.has(key)
    region = positions.get_or_insert(sighting.lists, regions.size)
    prove if region == regions.size {
      every known in before { lists_with(source, known) != sighting.lists }
    }

    prove if region == regions.size {
      before.filter(known => lists_with(source, known) == sighting.lists).size == 0
    }

    if region == regions.size { regions.push(Region { lists: sighting.lists, keys: [] }) }
    regions[region].keys.push(key)
    members.put(key, Member { item: sighting.item, region })
    prove members.keys() == before + [added]
    prove regions.map(each => each.lists)
      == combinations
        + if combinations.has(lists_with(source, added)) { [] } else { [lists_with(source, added)] }
    prove every position, each in regions {
      (position == region) == (each.lists == lists_with(source, added))
    }

    prove every position, each in regions {
      each.keys
        == before.filter(known => lists_with(source, known) == each.lists)
          + if position == region { [added] } else { [] }
    }
  }

  Venn { list_count, members, involving: index_by_list(regions, list_count), regions, source }
}

fn index_by_list<K: Key + Owned>(regions: [Region<K>], list_count: Size) -> List<List<Size>> {
  claim result.size == list_count
  claim every list, positions in result { positions == regions_with(regions, list) }

  var involving = List.filled(list_count, List<Size>())
  for at, region in regions {
    for done, list in region.lists {
      invariant every other, positions in involving {
        positions
          == regions_with(regions[..at], other)
            + if region.lists[..done].has(other) { [at] } else { [] }
      }

      involving[list].push(at)
    }
  }

  involving
}

// Returns whether this region's keys are in the list, which is false for one that doesn't exist.
pub fn Region.involves(self, list: Size) -> Bool {
  claim never panics
  claim terminates
  claim result == @lists.has(list)

  @lists.get(@lists.partition_point(other => other < list)) == list
}

// Returns how many different keys there are in all the lists together.
pub fn Venn.key_count(self) -> Size {
  claim never panics
  claim terminates
  claim result == @all_keys().size

  @members.size
}

// Returns the lists that have this key, in ascending order. There are none for an unknown key.
pub fn Venn.lists_of(self, key: K) -> [Size] {
  from self

  claim never panics
  claim terminates
  claim result == lists_with(@source, key)

  member = @members.get(key) else return []
  @regions[member.region].lists
}

// Returns the first item that had this key, in any of the lists that were split.
pub fn Venn.item(self, key: K) -> read T? {
  from self

  claim never panics
  claim terminates
  claim (result is not none) == @all_keys().has(key)

  (try @members.get(key)).item
}

// Returns how many different keys the list has.
pub fn Venn.distinct_count(self, list: Size) -> Int {
  require list < @list_count

  claim never panics
  claim terminates
  claim result == distinct(@source[list]).size

  proof indexed_sum(@regions, list, region => region.keys.size)
  proof regions_add_up(self, list)
  proof distinct_count_fits(self, list)
  @involving[list].sum(at => @regions[at].keys.size)
}

// Returns how many keys are in both lists.
pub fn Venn.overlap(self, first: Size, second: Size) -> Int {
  require first < @list_count, second < @list_count

  claim never panics
  claim terminates
  claim result == @shared(first, second)

  if @involving[first].size <= @involving[second].size { return @overlap_from(first, second) }

  prove @shared(second, first) == @shared(first, second)
  @overlap_from(second, first)
}

// Counts an overlap by visiting the regions of `list`.
fn Venn.overlap_from(self, list: Size, other: Size) -> Int {
  require list < @list_count

  claim never panics
  claim result == @shared(list, other)

  proof shared_by_regions(self, list, other)
  @involving[list].sum(at => {
    region = @regions[at]
    if region.involves(other) { region.keys.size } else { 0 }
  })
}

// Returns the list's overlap with each list in turn, including itself.
pub fn Venn.overlaps_with(self, list: Size) -> List<Int> {
  require list < @list_count

  claim never panics
  claim terminates
  claim result.size == @list_count
  claim every other in 0..@list_count { result[other] == @shared(list, other) }

  var counts = List.filled(@list_count, 0)
  _ = @count_overlaps(list, edit counts)
  counts
}

// Fills in the list's overlap with each list, and returns those where it isn't 0, in ascending
// order. It doesn't visit the others, so a caller that reuses `counts` only pays for real overlaps.
fn Venn.count_overlaps(self, list: Size, edit counts: List<Int>) -> List<Size> {
  require list < @list_count
  proved require counts.size == @list_count and every count in counts { count == 0 }

  claim counts.size == @list_count
  claim every other in 0..@list_count { counts[other] == @shared(list, other) }
  claim is_ascending(result)
  claim every other in result { other < @list_count }
  claim every other in 0..@list_count { result.has(other) == (counts[other] != 0) }

  var overlapping = List<Size>()
  for done, at in @involving[list] {
    invariant counts.size == @list_count
    invariant are_counted(overlapping, counts)
    invariant every other in 0..@list_count {
      counts[other] == @involving[list][..done].sum(each => keys_in(@regions[each], other))
    }

    region = @regions[at]
    spec before = counts
    for added, other in region.lists {
      invariant counts.size == @list_count
      invariant are_counted(overlapping, counts)
      invariant every each in 0..@list_count {
        counts[each]
          == before[each] + if region.lists[..added].has(each) { region.keys.size } else { 0 }
      }

      proof partial_overlap_fits(self, list, other, done + 1)
      prove not region.lists[..added].has(other)
      prove counts[other] + region.keys.size
        == @involving[list][..done + 1].sum(each => keys_in(@regions[each], other))
      if counts[other] == 0 { overlapping.push(other) }
      counts[other] += region.keys.size
    }
  }

  prove every other in 0..@list_count { counts[other] == @shared(list, other) } by {
    shared_by_regions(self, list, other)
  }

  overlapping.sort()
  overlapping
}

// Returns each pair of lists that share a key, in ascending order.
pub fn Venn.overlaps(self) -> List<Overlap> {
  claim never panics
  claim terminates
  claim every pair in result {
    pair.first < pair.second < @list_count
      and 0 < pair.count
      and pair.count == @shared(pair.first, pair.second)
  }

  claim every a in 0..@list_count {
    every b in a + 1..@list_count {
      @shared(a, b) == 0 or result.any(pair => pair.first == a and pair.second == b)
    }
  }

  claim result.all_distinct(pair => (pair.first, pair.second))
  claim pairs_ascend(result, pair => (pair.first, pair.second))

  var overlaps = List<Overlap>(), counts = List.filled(@list_count, 0)
  for first in 0..@list_count {
    invariant @has_overlaps_before(overlaps, first, 0)
    invariant counts.size == @list_count and every count in counts { count == 0 }

    overlapping = @count_overlaps(first, edit counts)
    for done, second in overlapping {
      invariant @has_overlaps_before(overlaps, first, overlapping.get(done) else @list_count)
      invariant counts.size == @list_count
      invariant every other in 0..@list_count {
        counts[other]
          == if other < (overlapping.get(done) else @list_count) {
            0
          } else {
            @shared(first, other)
          }
      }

      if first < second {
        overlaps.push(Overlap { first, second, count: counts[second] })
      }

      counts[second] = 0
    }
  }

  overlaps
}

// Returns whether every key of `inner` is also in `outer`. An empty list is within every list.
pub fn Venn.is_within(self, inner: Size, outer: Size) -> Bool {
  require inner < @list_count, outer < @list_count

  claim never panics
  claim terminates
  claim result == @covers(outer, inner)

  proof within_by_regions(self, inner, outer)
  @involving[inner].all(at => @regions[at].involves(outer))
}

// Returns each case of a list that's within another, in ascending order. Two lists with the same
// keys are each within the other.
pub fn Venn.containments(self) -> List<Containment> {
  claim never panics
  claim terminates
  claim every pair in result { pair.inner < @list_count and pair.outer < @list_count }
  claim every a in 0..@list_count {
    every b in 0..@list_count {
      result.any(pair => pair.inner == a and pair.outer == b) == (a != b and @covers(b, a))
    }
  }

  claim result.all_distinct(pair => (pair.inner, pair.outer))
  claim pairs_ascend(result, pair => (pair.inner, pair.outer))

  var containments = List<Containment>()
  for inner in 0..@list_count {
    outers = @lists_covering(inner)
    for done, outer in outers {
      invariant @has_containments_before(containments, inner, outers.get(done) else @list_count)

      if outer != inner { containments.push(Containment { inner, outer }) }
    }
  }

  containments
}

// Returns the lists that have every key of `inner`, which are those that all its regions involve.
fn Venn.lists_covering(self, inner: Size) -> List<Size> {
  require inner < @list_count

  claim is_ascending(result)
  claim every outer in result { outer < @list_count }
  claim every outer in 0..@list_count { result.has(outer) == @covers(outer, inner) }

  // Starting with the fewest lists keeps this quick when some key is in nearly all of them.
  narrowest = @involving[inner].min_by(at => @regions[at].lists.size)
  var outers = if narrowest is some(at) {
    copy @regions[at].lists
  } else {
    List.filled_by(@list_count, list => Size(list))
  }

  for done, at in @involving[inner] {
    invariant every outer in 0..@list_count {
      if @covers(outer, inner) { outers.has(outer) }
    }

    invariant every outer in outers {
      every each in @involving[inner][..done] { @regions[each].lists.has(outer) }
    }

    proof regions_of_list(self, inner)
    outers = @regions[at].involved_among(outers)
  }

  proof regions_of_list(self, inner)
  outers
}

// Returns those of the lists that this region involves.
fn Region.involved_among(self, lists: [Size]) -> List<Size> {
  proved require is_ascending(lists)

  claim result == lists.filter(list => @lists.has(list))
  claim is_ascending(result)

  // A search costs as much as a few dozen steps of the walk below.
  if lists.size < @lists.size / 32 { return lists.filter(list => @involves(list)) }

  var involved = List<Size>(), at = 0
  for done, list in lists {
    invariant 0 <= at <= @lists.size
    invariant if at > 0 and done < lists.size { @lists[at - 1] < lists[done] }

    while at < @lists.size and @lists[at] < list {
      invariant if at > 0 { @lists[at - 1] < list }

      at += 1
    }

    if @lists.get(at) == list { involved.push(list) }
  }

  involved
}

// Returns whether the list has no key of its own, so that dropping it alone would lose no key.
pub fn Venn.is_redundant(self, list: Size) -> Bool {
  require list < @list_count

  claim never panics
  claim terminates
  claim result == not @has_own_key(list)

  proof own_key_by_regions(self, list)
  @involving[list].all(at => @regions[at].lists.size > 1)
}

// Returns the redundant lists, in ascending order. Any one of them can be dropped, but dropping
// several may lose keys, since they may be all that covers each other. `plan` is for that.
pub fn Venn.redundant_lists(self) -> List<Size> {
  claim never panics
  claim terminates
  claim result == range_list(0, @list_count).filter(list => not @has_own_key(list))

  var lists = List<Size>()
  for list in 0..@list_count {
    if @is_redundant(list) { lists.push(list) }
  }

  lists
}

// Returns the keys that are in `count` lists or more.
pub fn Venn.keys_in_at_least(self, count: Int) -> List<K> {
  claim never panics
  claim terminates
  claim result == @all_keys().filter(key => @source.count(keys => keys.has(key)) >= count)

  var keys = List<K>()
  for key, member in @members {
    if @regions[member.region].lists.size >= count { keys.push(key) }
  }

  keys
}

fn check_exists(list: Size, list_count: Size) fails NoSuchList {
  if list >= list_count { fail NoSuchList { list, list_count } }
}

// The claims above are written in terms of these definitions, which are never compiled.

pub spec fn is_ascending(numbers: [Int]) -> Bool {
  every j in 0..numbers.size {
    every i in 0..j { numbers[i] < numbers[j] }
  }
}

// Whether the pairs are in order of their first lists, and then of their second.
pub spec fn pairs_ascend<P: Exact>(pairs: [P], lists_of: fn(P) -> (Int, Int)) -> Bool {
  every j in 0..pairs.size {
    every i in 0..j { lists_of(pairs[i]) < lists_of(pairs[j]) }
  }
}

pub spec fn all_exist(chosen: [Int], list_count: Int) -> Bool {
  every list in chosen { 0 <= list < list_count }
}

// The positions of the lists that have this key.
pub spec fn lists_with<K: Exact + Equal>(source: [List<K>], key: K) -> [Int] {
  claim is_ascending(result)
  claim result.size == source.count(keys => keys.has(key))
  claim every list in result { 0 <= list < source.size and source[list].has(key) }
  claim every list in 0..source.size { result.has(list) == source[list].has(key) }

  last = source.last() else return []
  lists_with(source[..source.size - 1], key) + if last.has(key) { [source.size - 1] } else { [] }
}

// Each different key of all the lists, once, in the diagram's order.
pub spec fn Venn.all_keys(self) -> [K] {
  claim result.all_distinct(key => key)
  claim every key: K { result.has(key) == @source.any(keys => keys.has(key)) }

  @members.keys()
}

// How many different keys are in both lists.
pub spec fn Venn.shared(self, first: Int, second: Int) -> Int {
  @all_keys()
    .count(key => lists_with(@source, key).has(first) and lists_with(@source, key).has(second))
}

// Whether `outer` has every key of `inner`.
pub spec fn Venn.covers(self, outer: Int, inner: Int) -> Bool {
  require 0 <= outer < @source.size, 0 <= inner < @source.size

  every key in @source[inner] { @source[outer].has(key) }
}

// Whether the list has a key that no other list has.
pub spec fn Venn.has_own_key(self, list: Int) -> Bool {
  0 <= list < @source.size and any key in @source[list] {
    every other, keys in @source { other == list or not keys.has(key) }
  }
}

// The lists, one after another.
pub spec fn joined<T: Exact>(lists: [List<T>]) -> [T] { lists.flat_map(items => items) }

// Whether `item` is the first of the items to have this key, where `keys` has each one's key.
pub spec fn is_first<K: Exact + Equal, T: Exact>(item: T, key: K, items: [T], keys: [K]) -> Bool {
  keys.find_where(each => each == key) is some(at)
    and at < items.size
    and identical(items[at], item)
}

// The first of each different key, in their order.
pub spec fn distinct<K: Exact + Equal>(keys: [K]) -> [K] {
  claim result.all_distinct(key => key)
  claim every key in keys { result.has(key) }
  claim every key in result { keys.has(key) }

  last = keys.last() else return []
  before = keys[..keys.size - 1]
  distinct(before) + if before.has(last) { [] } else { [last] }
}

// A key that some list has is in exactly one region, once, and that's the region for its lists.
pub proof fn one_region_for<K: Key + Copy + Owned, T: Copy + Owned>(venn: Venn<K, T>, key: K) {
  claim venn.regions.count(region => region.keys.has(key)) == Int(venn.all_keys().has(key))
  claim every region in venn.regions { region.keys.all_distinct(each => each) }
  claim every region in venn.regions {
    region.keys.has(key) == (region.lists == lists_with(venn.source, key))
  }

  prove every region in venn.regions { region.keys.all_distinct(each => each) } by {
    filter_keeps_distinct(venn.all_keys(), each => lists_with(venn.source, each) == region.lists)
  }

  prove every region in venn.regions {
    region.keys.has(key) == (region.lists == lists_with(venn.source, key))
  }

  count_same(
    venn.regions,
    region => region.keys.has(key),
    region => region.lists == lists_with(venn.source, key),
  )
  one_with_lists(venn.regions, lists_with(venn.source, key))
}

// The regions that involve a list add up to its distinct count.
pub proof fn regions_add_up<K: Key + Copy + Owned, T: Copy + Owned>(venn: Venn<K, T>, list: Size) {
  require list < venn.list_count
  claim venn.regions.sum(region => if region.lists.has(list) { region.keys.size } else { 0 })
    == distinct(venn.source[list]).size

  count_by_regions(venn, lists => lists.has(list))
  count_distinct(venn.all_keys(), venn.source[list])
}

// Two lists share as many keys as there are different keys of the first that the second has.
pub proof fn shared_by_hand<K: Key + Copy + Owned, T: Copy + Owned>(
  venn: Venn<K, T>,
  first: Size,
  second: Size,
) {
  require first < venn.list_count, second < venn.list_count
  claim venn.shared(first, second)
    == distinct(venn.source[first]).count(key => venn.source[second].has(key))

  others = venn.source[second]
  count_distinct_where(venn.all_keys(), venn.source[first], key => others.has(key))
}
