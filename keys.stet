// Gets the keys or the items of some regions, in the diagram's order, for queries, plans and
// `select`.
//
// There are two routes. Walking through all of the diagram's keys finds them in order, but takes as
// long for a small answer as for a large one. Looking up the regions' own keys ignores the rest,
// but costs far more for each key, and they then have to be sorted.

part of venn

// It's quicker to look up and sort fewer things than this than to walk through all of them.
fn few_of(total: Size) -> Size { total / 64 }

// Whether some regions or some lists have so few of the diagram's keys between them that it's
// quicker to look those up. It counts down, so that there's no sum that could overflow.
fn Venn.have_few_keys(self, positions: [Size], key_count_at: fn(Size) -> Int) -> Bool {
  var room = few_of(@members.size)
  for at in positions {
    count = key_count_at(at)
    if count >= room { return false }
    room -= count
  }

  true
}

// Returns the first item for each key of these regions.
fn Venn.items_in(self, regions: [Size]) -> List<T> {
  proved require every at in regions { at < @regions.size }

  claim identical(result, @keys_in(regions).map(key => @members[key].item))

  are_small = @have_few_keys(regions, at => @regions[at].keys.size)
  if are_small { @items_looked_up(regions) } else { @items_walked(regions) }
}

fn Venn.items_looked_up(self, regions: [Size]) -> List<T> {
  proved require every at in regions { at < @regions.size }

  claim identical(result, @keys_in(regions).map(key => @members[key].item))

  positions = @positions_looked_up(regions)
  positions.map(at => @members.value_at(at).item)
}

fn Venn.items_walked(self, regions: [Size]) -> List<T> {
  proved require every at in regions { at < @regions.size }

  claim identical(result, @keys_in(regions).map(key => @members[key].item))

  var is_wanted = List.filled(@regions.size, false)
  for done, at in regions {
    invariant is_wanted.size == @regions.size
    invariant every other, was_wanted in is_wanted { was_wanted == regions[..done].has(other) }

    is_wanted[at] = true
  }

  proof filter_same(
    @all_keys(),
    key => is_wanted[@members[key].region],
    key => @is_in(regions, key),
  )
  @items_where(is_wanted)
}

// Returns the first item for each key of the regions that are marked as wanted.
fn Venn.items_where(self, is_wanted: [Bool]) -> List<T> {
  proved require is_wanted.size == @regions.size

  claim identical(
    result,
    @all_keys().filter(key => is_wanted[@members[key].region]).map(key => @members[key].item),
  )

  var items = List<T>()
  spec var done = 0
  for _, member in @members {
    invariant identical(
      items,
      @all_keys()[..done]
        .filter(key => is_wanted[@members[key].region])
        .map(key => @members[key].item),
    )

    spec done += 1
    if is_wanted[member.region] { items.push(member.item) }
  }

  items
}

// Returns the positions in `members` of these regions' keys, in ascending order.
fn Venn.positions_looked_up(self, regions: [Size]) -> List<Size> {
  proved require every at in regions { at < @regions.size }

  claim every at in result { at < @members.size }
  claim result.map(at => @all_keys()[at]) == @keys_in(regions)

  var found = List<Size>()
  for done, at in regions {
    invariant every position in found { position < @members.size }
    invariant every position, key in @all_keys() {
      found.has(position) == regions[..done].has(@members[key].region)
    }

    found.append(@positions_of_keys(at))
  }

  positions = sorted_once(found)
  prove every at, key in @all_keys() { positions.has(at) == @is_in(regions, key) }
  proof filter_at(positions, @all_keys(), key => @is_in(regions, key))
  positions
}

// Returns the positions in `members` of one region's keys.
fn Venn.positions_of_keys(self, region: Size) -> List<Size> {
  proved require region < @regions.size

  claim every at in result { at < @members.size }
  claim every at, key in @all_keys() { result.has(at) == (@members[key].region == region) }

  keys = @regions[region].keys
  proof keys_of_region(self, region)
  positions = keys.map(key => Size(@members.position(key) else panic("a region's key is unknown")))
  positions
}

// Sorts the positions, and drops any repeats.
fn sorted_once(take positions: List<Size>) -> List<Size> {
  claim is_ascending(result)
  claim every at in result { (old positions).has(at) }
  claim every at in old positions { result.has(at) }

  positions.sort()
  positions.dedup()
  positions
}
