// The lemmas and private definitions that the proofs in reports.stet use. None of this is compiled.
//
// Callers prove these again, so read proofs/README.md before you edit one.

part of venn

// How many of the region's keys are in the list.
spec fn size_if_on<K: Key + Owned>(region: Region<K>, list: Size) -> Int {
  if region.lists.has(list) { region.keys.size } else { 0 }
}

proof fn shared_by_regions<K: Key + Copy + Owned, T: Copy + Owned>(
  venn: Venn<K, T>,
  first: Size,
  second: Size,
) {
  require first < venn.list_count
  claim venn.involving[first].sum(at => size_if_on(venn.regions[at], second))
    == venn.shared(first, second)

  // Spelling out each link keeps the search short for callers (see proofs/README.md).
  count_by_regions(venn, lists => lists.has(first) and lists.has(second))
  spec in_both = venn.regions.sum(
    region => if region.lists.has(first) and region.lists.has(second) {
      region.keys.size
    } else {
      0
    }
  )
  prove venn.shared(first, second) == in_both
  prove venn.involving[first] == regions_with(venn.regions, first)
  indexed_sum(venn.regions, first, region => size_if_on(region, second))
  sum_same(
    venn.regions,
    region => if region.lists.has(first) { size_if_on(region, second) } else { 0 },
    region => if region.lists.has(first) and region.lists.has(second) {
      region.keys.size
    } else {
      0
    },
  )
  prove venn.involving[first].sum(at => size_if_on(venn.regions[at], second)) == in_both
}

// An overlap that's partly added up is at most the number of keys, so it can't overflow.
proof fn partial_overlap_fits<K: Key + Copy + Owned, T: Copy + Owned>(
  venn: Venn<K, T>,
  first: Size,
  second: Size,
  done: Int,
) {
  require first < venn.list_count, 0 <= done <= venn.involving[first].size
  claim venn.involving[first][..done].sum(at => size_if_on(venn.regions[at], second))
    <= venn.members.size

  shared_by_regions(venn, first, second)
}

// `lists` has each position whose count is more than 0, once.
spec fn are_counted(lists: [Int], counts: [Int]) -> Bool {
  lists.all_distinct(list => list)
    and (every list in lists { 0 <= list < counts.size })
    and every list, count in counts { count >= 0 and lists.has(list) == (count > 0) }
}

// `pairs` is the answer of `overlaps`, up to but not including (first, second).
spec fn Venn.has_overlaps_before(self, pairs: [Overlap], first: Int, second: Int) -> Bool {
  (every pair in pairs {
    pair.first < pair.second < @list_count
      and 0 < pair.count
      and pair.count == @shared(pair.first, pair.second)
      and (pair.first < first or (pair.first == first and pair.second < second))
  })
    and (every a in 0..@list_count {
      every b in a + 1..@list_count {
        if (a < first or (a == first and b < second)) and @shared(a, b) > 0 {
          pairs.any(pair => pair.first == a and pair.second == b)
        }
      }
    })
    and pairs_ascend(pairs, pair => (pair.first, pair.second))
}

// A list's regions are those of its keys.
proof fn regions_of_list<K: Key + Copy + Owned, T: Copy + Owned>(venn: Venn<K, T>, list: Size) {
  require list < venn.list_count
  claim every key in venn.source[list] {
    any at in venn.involving[list] { venn.regions[at].lists == lists_with(venn.source, key) }
  }

  claim every at in venn.involving[list] {
    any key in venn.source[list] { venn.regions[at].lists == lists_with(venn.source, key) }
  }

  prove every key in venn.source[list] {
    venn.members.has(key) and venn.involving[list].has(venn.members[key].region)
  }

  prove every at in venn.involving[list] {
    venn.regions[at].lists == lists_with(venn.source, venn.regions[at].keys[0])
      and venn.source[list].has(venn.regions[at].keys[0])
  }
}

proof fn within_by_regions<K: Key + Copy + Owned, T: Copy + Owned>(
  venn: Venn<K, T>,
  inner: Size,
  outer: Size,
) {
  require inner < venn.list_count, outer < venn.list_count
  claim venn.involving[inner].all(at => venn.regions[at].lists.has(outer))
    == venn.covers(outer, inner)

  regions_of_list(venn, inner)
}

// `pairs` is the answer of `containments`, up to but not including (inner, outer).
spec fn Venn.has_containments_before(self, pairs: [Containment], inner: Int, outer: Int) -> Bool {
  (every pair in pairs {
    pair.inner < @list_count
      and pair.outer < @list_count
      and pair.inner != pair.outer
      and @covers(pair.outer, pair.inner)
      and (pair.inner < inner or (pair.inner == inner and pair.outer < outer))
  })
    and (every a in 0..@list_count {
      every b in 0..@list_count {
        if (a < inner or (a == inner and b < outer)) and a != b and @covers(b, a) {
          pairs.any(pair => pair.inner == a and pair.outer == b)
        }
      }
    })
    and pairs_ascend(pairs, pair => (pair.inner, pair.outer))
}

proof fn own_key_by_regions<K: Key + Copy + Owned, T: Copy + Owned>(venn: Venn<K, T>, list: Size) {
  require list < venn.list_count
  claim venn.involving[list].all(at => venn.regions[at].lists.size > 1)
    == not venn.has_own_key(list)

  regions_of_list(venn, list)
}
