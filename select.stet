// Makes a diagram of just some of another's lists, without the records or the key function.

part of venn

// A choice of lists named this one more than once.
pub data ListChosenTwice { list: Size }

ListChosenTwice is Shown {
  fn text(self) -> Text { "list {@list} is chosen twice" }
}

// Returns a diagram of just the chosen lists, which are numbered from 0 in the order given. A key
// that's on none of them is left out, and the others keep their order and their items.
pub fn Venn.select(self, chosen: [Size]) -> Venn<K, T> fails NoSuchList | ListChosenTwice {
  check_choice(chosen, @list_count)
  places = @places_by_region(chosen)
  var sightings = Map<K, Sighting<T>>()
  for key, member in @members {
    lists = places[member.region]
    if not lists.is_empty() { sightings.put(key, Sighting { item: member.item, lists }) }
  }

  group(sightings, chosen.size, proof_only(chosen.map(list => @source[list])))
}

fn check_choice(chosen: [Size], list_count: Size) fails NoSuchList | ListChosenTwice {
  for list in chosen { check_exists(list, list_count) }

  // With very many short lists, a Set would take longer than all of `split` did.
  var is_seen = List.filled(list_count, false)
  for list in chosen {
    if is_seen[list] { fail ListChosenTwice { list } }
    is_seen[list] = true
  }
}

// Returns the places in `chosen` of each region's lists, in ascending order.
fn Venn.places_by_region(self, chosen: [Size]) -> List<List<Size>> {
  var places = List.filled(@regions.size, List<Size>())
  for place, list in chosen {
    for at in @involving[list] { places[at].push(place) }
  }

  places
}
