// Reports on the lists: their sizes and overlaps, which are within others or redundant, and the
// keys that are in many of them.

part of venn

// Two lists, with `first` before `second`, and how many keys are in both.
pub data Overlap { first: Size, second: Size, count: Int }

// Two different lists, where every key of `inner` is also in `outer`.
pub data Containment { inner: Size, outer: Size }

// Returns how many different keys the list has.
pub fn Venn.distinct_count(self, list: Size) -> Int {
  require list < @list_count

  claim never panics
  claim terminates
  claim result == distinct(@source[list]).size

  proof indexed_sum(@regions, list, region => region.keys.size)
  proof regions_add_up(self, list)
  proof distinct_count_fits(self, list)
  @involving[list].sum(at => @regions[at].keys.size)
}

// Returns how many keys are in both lists.
pub fn Venn.overlap(self, first: Size, second: Size) -> Int {
  require first < @list_count, second < @list_count

  claim never panics
  claim terminates
  claim result == @shared(first, second)

  if @involving[first].size <= @involving[second].size { return @overlap_from(first, second) }

  prove @shared(second, first) == @shared(first, second)
  @overlap_from(second, first)
}

// Counts an overlap by visiting the regions of `list`.
fn Venn.overlap_from(self, list: Size, other: Size) -> Int {
  require list < @list_count

  claim never panics
  claim result == @shared(list, other)

  proof shared_by_regions(self, list, other)
  @involving[list].sum(at => {
    region = @regions[at]
    if region.involves(other) { region.keys.size } else { 0 }
  })
}

// Returns the list's overlap with each list in turn, including itself.
pub fn Venn.overlaps_with(self, list: Size) -> List<Int> {
  require list < @list_count

  claim never panics
  claim terminates
  claim result.size == @list_count
  claim every other in 0..@list_count { result[other] == @shared(list, other) }

  var counts = List.filled(@list_count, 0)
  _ = @count_overlaps(list, edit counts)
  counts
}

// Fills in the list's overlap with each list, and returns those where it isn't 0, in ascending
// order. It doesn't visit the others, so a caller that reuses `counts` only pays for real overlaps.
fn Venn.count_overlaps(self, list: Size, edit counts: List<Int>) -> List<Size> {
  require list < @list_count
  proved require counts.size == @list_count and every count in counts { count == 0 }

  claim counts.size == @list_count
  claim every other in 0..@list_count { counts[other] == @shared(list, other) }
  claim is_ascending(result)
  claim every other in result { other < @list_count }
  claim every other in 0..@list_count { result.has(other) == (counts[other] != 0) }

  var overlapping = List<Size>()
  for done, at in @involving[list] {
    invariant counts.size == @list_count
    invariant are_counted(overlapping, counts)
    invariant every other in 0..@list_count {
      counts[other] == @involving[list][..done].sum(each => size_if_on(@regions[each], other))
    }

    region = @regions[at]
    spec before = counts
    for added, other in region.lists {
      invariant counts.size == @list_count
      invariant are_counted(overlapping, counts)
      invariant every each in 0..@list_count {
        counts[each]
          == before[each] + if region.lists[..added].has(each) { region.keys.size } else { 0 }
      }

      proof partial_overlap_fits(self, list, other, done + 1)
      prove not region.lists[..added].has(other)
      prove counts[other] + region.keys.size
        == @involving[list][..done + 1].sum(each => size_if_on(@regions[each], other))
      if counts[other] == 0 { overlapping.push(other) }
      counts[other] += region.keys.size
    }
  }

  prove every other in 0..@list_count { counts[other] == @shared(list, other) } by {
    shared_by_regions(self, list, other)
  }

  overlapping.sort()
  overlapping
}

// Returns each pair of lists that share a key, in ascending order.
pub fn Venn.overlaps(self) -> List<Overlap> {
  claim never panics
  claim terminates
  claim every pair in result {
    pair.first < pair.second < @list_count
      and 0 < pair.count
      and pair.count == @shared(pair.first, pair.second)
  }

  claim every a in 0..@list_count {
    every b in a + 1..@list_count {
      @shared(a, b) == 0 or result.any(pair => pair.first == a and pair.second == b)
    }
  }

  claim result.all_distinct(pair => (pair.first, pair.second))
  claim pairs_ascend(result, pair => (pair.first, pair.second))

  var overlaps = List<Overlap>(), counts = List.filled(@list_count, 0)
  for first in 0..@list_count {
    invariant @has_overlaps_before(overlaps, first, 0)
    invariant counts.size == @list_count and every count in counts { count == 0 }

    overlapping = @count_overlaps(first, edit counts)
    for done, second in overlapping {
      invariant @has_overlaps_before(overlaps, first, overlapping.get(done) else @list_count)
      invariant counts.size == @list_count
      invariant every other in 0..@list_count {
        counts[other]
          == if other < (overlapping.get(done) else @list_count) {
            0
          } else {
            @shared(first, other)
          }
      }

      if first < second {
        overlaps.push(Overlap { first, second, count: counts[second] })
      }

      counts[second] = 0
    }
  }

  overlaps
}

// Returns whether every key of `inner` is also in `outer`. An empty list is within every list.
pub fn Venn.is_within(self, inner: Size, outer: Size) -> Bool {
  require inner < @list_count, outer < @list_count

  claim never panics
  claim terminates
  claim result == @covers(outer, inner)

  proof within_by_regions(self, inner, outer)
  @involving[inner].all(at => @regions[at].involves(outer))
}

// Returns each case of a list that's within another, in ascending order. Two lists with the same
// keys are each within the other.
pub fn Venn.containments(self) -> List<Containment> {
  claim never panics
  claim terminates
  claim every pair in result { pair.inner < @list_count and pair.outer < @list_count }
  claim every a in 0..@list_count {
    every b in 0..@list_count {
      result.any(pair => pair.inner == a and pair.outer == b) == (a != b and @covers(b, a))
    }
  }

  claim result.all_distinct(pair => (pair.inner, pair.outer))
  claim pairs_ascend(result, pair => (pair.inner, pair.outer))

  var containments = List<Containment>()
  for inner in 0..@list_count {
    outers = @lists_covering(inner)
    for done, outer in outers {
      invariant @has_containments_before(containments, inner, outers.get(done) else @list_count)

      if outer != inner { containments.push(Containment { inner, outer }) }
    }
  }

  containments
}

// Returns the lists that have every key of `inner`, which are those that all its regions involve.
fn Venn.lists_covering(self, inner: Size) -> List<Size> {
  require inner < @list_count

  claim is_ascending(result)
  claim every outer in result { outer < @list_count }
  claim every outer in 0..@list_count { result.has(outer) == @covers(outer, inner) }

  // Starting with the fewest lists keeps this quick when some key is in nearly all of them.
  narrowest = @involving[inner].min_by(at => @regions[at].lists.size)
  var outers = if narrowest is some(at) {
    copy @regions[at].lists
  } else {
    List.filled_by(@list_count, list => Size(list))
  }

  for done, at in @involving[inner] {
    invariant every outer in 0..@list_count {
      if @covers(outer, inner) { outers.has(outer) }
    }

    invariant every outer in outers {
      every each in @involving[inner][..done] { @regions[each].lists.has(outer) }
    }

    proof regions_of_list(self, inner)
    outers = @regions[at].involved_among(outers)
  }

  proof regions_of_list(self, inner)
  outers
}

// Returns those of the lists that this region involves.
fn Region.involved_among(self, lists: [Size]) -> List<Size> {
  proved require is_ascending(lists)

  claim result == lists.filter(list => @lists.has(list))
  claim is_ascending(result)

  // A search costs as much as a few dozen steps of the walk below.
  if lists.size < @lists.size / 32 { return lists.filter(list => @involves(list)) }

  var involved = List<Size>(), at = 0
  for done, list in lists {
    invariant 0 <= at <= @lists.size
    invariant if at > 0 and done < lists.size { @lists[at - 1] < lists[done] }

    while at < @lists.size and @lists[at] < list {
      invariant if at > 0 { @lists[at - 1] < list }

      at += 1
    }

    if @lists.get(at) == list { involved.push(list) }
  }

  involved
}

// Returns whether the list has no key of its own, so that dropping it alone would lose no key.
pub fn Venn.is_redundant(self, list: Size) -> Bool {
  require list < @list_count

  claim never panics
  claim terminates
  claim result == not @has_own_key(list)

  proof own_key_by_regions(self, list)
  @involving[list].all(at => @regions[at].lists.size > 1)
}

// Returns the redundant lists, in ascending order. Any one of them can be dropped, but dropping
// several may lose keys, since they may be all that covers each other. `plan` is for that.
pub fn Venn.redundant_lists(self) -> List<Size> {
  claim never panics
  claim terminates
  claim result == range_list(0, @list_count).filter(list => not @has_own_key(list))

  var lists = List<Size>()
  for list in 0..@list_count {
    if @is_redundant(list) { lists.push(list) }
  }

  lists
}

// Returns the keys that are in `count` lists or more.
pub fn Venn.keys_in_at_least(self, count: Int) -> List<K> {
  claim never panics
  claim terminates
  claim result == @all_keys().filter(key => @source.count(keys => keys.has(key)) >= count)

  var keys = List<K>()
  for key, member in @members {
    if @regions[member.region].lists.size >= count { keys.push(key) }
  }

  keys
}

// The claims above are written in terms of these definitions, which are never compiled.

// Whether the pairs are in order of their first lists, and then of their second.
pub spec fn pairs_ascend<P: Exact>(pairs: [P], lists_of: fn(P) -> (Int, Int)) -> Bool {
  every j in 0..pairs.size {
    every i in 0..j { lists_of(pairs[i]) < lists_of(pairs[j]) }
  }
}

// How many different keys are in both lists.
pub spec fn Venn.shared(self, first: Int, second: Int) -> Int {
  @all_keys()
    .count(key => lists_with(@source, key).has(first) and lists_with(@source, key).has(second))
}

// Whether `outer` has every key of `inner`.
pub spec fn Venn.covers(self, outer: Int, inner: Int) -> Bool {
  require 0 <= outer < @source.size, 0 <= inner < @source.size

  every key in @source[inner] { @source[outer].has(key) }
}

// Whether the list has a key that no other list has.
pub spec fn Venn.has_own_key(self, list: Int) -> Bool {
  0 <= list < @source.size and any key in @source[list] {
    every other, keys in @source { other == list or not keys.has(key) }
  }
}
