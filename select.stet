// Makes a diagram of just some of another's lists, without the records or the key function.

part of venn

// A choice of lists named this one more than once.
pub data ListChosenTwice { list: Size }

ListChosenTwice is Shown {
  fn text(self) -> Text { "list {@list} is chosen twice" }
}

// Returns a diagram of just the chosen lists, which are numbered from 0 in the order given. A key
// that's on none of them is left out, and the others keep their order and their items.
pub fn Venn.select(self, chosen: [Size]) -> Venn<K, T> fails NoSuchList | ListChosenTwice {
  claim never panics
  claim terminates
  claim (fails NoSuchList) == not all_exist(chosen, @list_count)
  claim (fails ListChosenTwice)
    == (all_exist(chosen, @list_count) and not chosen.all_distinct(list => list))
  claim if fails NoSuchList(problem) { problem.is_first_of(chosen, @list_count) }
  claim if fails ListChosenTwice(problem) { problem.is_first_of(chosen) }
  claim if succeeds { result.source == picked(@source, chosen) }
  claim if succeeds {
    result.all_keys() == @all_keys().filter(key => @is_on_any(chosen, key))
  }

  claim if succeeds {
    every key in result.all_keys() { identical(result.item(key), @item(key)) }
  }

  check_choice(chosen, @list_count)
  sightings = @sightings_on(chosen)
  few = group(sightings, chosen.size, @source_of(chosen))

  // This step keeps the search short for callers (see proofs/README.md).
  prove every key, member in few.members {
    @members.get(key) is some(was) and identical(member.item, was.item)
  }

  few
}

// Returns the chosen lists' keys, for the proofs. A proof-only list may be of any size, so a key in
// `source` that holds a list isn't known to fit its type. So each is taken from `members` instead.
fn Venn.source_of(self, chosen: [Size]) -> ProofOnly<List<List<K>>> {
  proved require all_exist(chosen, @list_count)

  claim result == picked(@source, chosen)

  spec var source = List<List<K>>()
  for done, list in chosen {
    invariant source == picked(@source, chosen[..done])

    spec source = source + [looked_up(@source[list], @members.keys())]
  }

  proof_only(source)
}

fn check_choice(chosen: [Size], list_count: Size) fails NoSuchList | ListChosenTwice {
  claim (fails NoSuchList) == not all_exist(chosen, list_count)
  claim succeeds == (all_exist(chosen, list_count) and chosen.all_distinct(list => list))
  claim if fails NoSuchList(problem) { problem.is_first_of(chosen, list_count) }
  claim if fails ListChosenTwice(problem) { problem.is_first_of(chosen) }

  for list in chosen { check_exists(list, list_count) }

  var named = Named.new(chosen.size, list_count)
  for at, list in chosen {
    invariant named.fits(list_count) and chosen[..at].all_distinct(each => each)
    invariant every other in 0..list_count { named.has(other) == chosen[..at].has(other) }

    if not named.add(list, proof_only(list_count)) { fail ListChosenTwice { list } }
  }
}

// Returns the keys that are on any chosen list, each with its item and the new numbers of its
// lists.
fn Venn.sightings_on(self, chosen: [Size]) -> Map<K, Sighting<T>> {
  proved require all_exist(chosen, @list_count)

  spec source = picked(@source, chosen)

  claim result.keys() == @all_keys().filter(key => @is_on_any(chosen, key))
  claim agrees(result, key => lists_with(source, key))
  claim every key, sighting in result {
    @members.get(key) is some(member) and identical(sighting.item, member.item)
  }

  // Small lists' keys are looked up, and large ones' are found by a walk, as keys.stet explains.
  // One loop over the keys' positions would do for both, but makes a large choice a tenth slower.
  places = @places_by_region(chosen)
  var sightings = Map<K, Sighting<T>>()
  match places {
    :sparse(by_region) => {
      regions = by_region.keys()
      positions = @positions_looked_up(regions)
      proof chosen_keys(self, chosen, regions)
      spec keys = @keys_in(regions)
      for done, at in positions {
        invariant sightings.keys() == keys[..done] and @are_right(sightings, chosen)

        key = @members.key_at(at)
        member = @members.value_at(at)
        prove key == keys[done]
        prove @is_in(regions, key) and not sightings.has(key)
        prove by_region.has(member.region)
        @add_sighting(edit sightings, key, member, by_region[member.region], proof_only(chosen))
      }
    }
    :dense(by_region) => {
      spec var done = 0
      for key, member in @members {
        invariant sightings.keys() == @all_keys()[..done].filter(each => @is_on_any(chosen, each))
        invariant @are_right(sightings, chosen)

        // These steps keep the search short for callers (see proofs/README.md).
        prove key == @all_keys()[done]
        proof filter_one_more(@all_keys(), done, each => @is_on_any(chosen, each))
        prove not sightings.has(key)

        @add_sighting(edit sightings, key, member, by_region[member.region], proof_only(chosen))
        spec done += 1
      }
    }
  }

  proof agrees_with_choice(self, sightings, chosen)
  sightings
}

// Adds a sighting of one of this diagram's keys, unless its region has no place in the choice. It's
// inlined because the walk calls it for every key.
inline fn Venn.add_sighting(
  self,
  edit sightings: Map<K, Sighting<T>>,
  key: K,
  member: Member<T>,
  places: List<Size>,
  chosen: ProofOnly<List<Size>>,
) {
  proved require all_exist(chosen, @list_count) and @are_right(sightings, chosen)
  proved require not sightings.has(key) and @members.has(key) and identical(@members[key], member)
  proved require places == places_in(chosen, @regions[member.region].lists)

  claim @are_right(sightings, chosen)
  claim sightings.keys()
    == (old sightings).keys() + if @is_on_any(chosen, key) { [key] } else { [] }

  // These steps keep the search short for callers (see proofs/README.md).
  proof places_of_key(@source, chosen, key)
  prove places == lists_with(picked(@source, chosen), key)
  prove (places.size > 0) == @is_on_any(chosen, key)

  if not places.is_empty() {
    sightings.put(key, Sighting { item: member.item, lists: places })
  }
}

// Returns each region's places. If the chosen lists are small, they're sparse, so that the other
// regions cost nothing.
fn Venn.places_by_region(self, chosen: [Size]) -> Places {
  proved require all_exist(chosen, @list_count)

  claim @has_places(result, chosen)

  are_small = @have_few_keys(chosen, list => @distinct_count(list))
  var places = Places.new(@regions.size, is_sparse: are_small)
  for place, list in chosen {
    invariant @has_places(places, chosen[..place])

    for done, at in @involving[list] {
      invariant places.fits(@regions.size)
      invariant every other, region in @regions {
        places.of(other)
          == places_in(chosen[..place], region.lists)
            + if @involving[list][..done].has(other) { [place] } else { [] }
      }

      places.add(at, place, proof_only(@regions.size))
    }
  }

  places
}

// The claims above are written in terms of these definitions, which are never compiled.

// Whether this holds the true number of lists, and the first chosen list that isn't among them.
pub spec fn NoSuchList.is_first_of(self, chosen: [Int], list_count: Int) -> Bool {
  @list_count == list_count
    and chosen.find_where(list => list >= list_count) is some(at)
    and chosen[at] == @list
}

// Whether this holds the first list that's named a second time.
pub spec fn ListChosenTwice.is_first_of(self, chosen: [Int]) -> Bool {
  any at, list in chosen {
    list == @list and chosen[..at].has(list) and chosen[..at].all_distinct(each => each)
  }
}

// The chosen lists, in the order in which they're named.
pub spec fn picked<K: Exact + Equal>(source: [List<K>], chosen: [Int]) -> [List<K>] {
  require all_exist(chosen, source.size)

  claim result.size == chosen.size
  claim every place, list in chosen { result[place] == source[list] }

  last = chosen.last() else return []
  picked(source, chosen[..chosen.size - 1]) + [source[last]]
}

// Whether any of these lists has the key.
pub spec fn Venn.is_on_any(self, lists: [Int], key: K) -> Bool {
  any list in lists { lists_with(@source, key).has(list) }
}
