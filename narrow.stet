// Finds the regions and keys that a question is about, without visiting the rest of the diagram.

part of venn

// It's quicker to look up and sort fewer things than this than to walk through all of them.
fn few_of(total: Size) -> Size { total / 64 }

// Returns the positions of the regions whose keys match the query.
fn Venn.regions_matching(self, query: Query) -> List<Size> {
  proved require query.fits(@list_count)

  claim are_positions_of(result, @regions, region => query.holds(region.lists))

  filter = query.to_filter()
  var regions = @regions_to_try(query)
  regions.retain(at => @regions[at].passes(filter))
  regions
}

// Returns the positions of some regions, which include all those that match the query.
fn Venn.regions_to_try(self, query: Query) -> List<Size> {
  proved require query.fits(@list_count)

  claim is_ascending(result) and every at in result { at < @regions.size }
  claim every at, region in @regions {
    if query.holds(region.lists) { result.has(at) }
  }

  // A step of working out a scope costs more than trying a region does, and mustn't outweigh it.
  if query.length_within(max_short_length) is some(length)
      and @narrowest_scope(query, [], 16 * length) is some(scope)
      and scope.cost < few_of(@regions.size) {
    return @regions_involving(scope.lists)
  }

  List.filled_by(@regions.size, at => Size(at))
}

// Returns the positions of the regions that involve any of these lists.
fn Venn.regions_involving(self, lists: [Size]) -> List<Size> {
  proved require all_exist(lists, @list_count)

  claim is_ascending(result) and every at in result { at < @regions.size }
  claim every at, region in @regions { result.has(at) == lists.any(list => region.lists.has(list)) }

  var found = List<Size>()
  for done, list in lists {
    invariant every at in found { at < @regions.size }
    invariant every at, region in @regions {
      found.has(at) == lists[..done].any(each => region.lists.has(each))
    }

    found.extend(@involving[list])
  }

  sorted_once(found)
}

// Returns the first item for each key of these regions, as `items_in` does by walking every key.
fn Venn.items_looked_up(self, regions: [Size]) -> List<T> {
  proved require every at in regions { at < @regions.size }

  claim identical(result, @keys_in(regions).map(key => @members[key].item))

  positions = @key_positions(regions)
  positions.map(at => @members.value_at(at).item)
}

// Returns the positions in `members` of these regions' keys, in ascending order.
fn Venn.key_positions(self, regions: [Size]) -> List<Size> {
  proved require every at in regions { at < @regions.size }

  claim every at in result { at < @members.size }
  claim result.map(at => @all_keys()[at]) == @keys_in(regions)

  var found = List<Size>()
  for done, at in regions {
    invariant every position in found { position < @members.size }
    invariant every position, key in @all_keys() {
      found.has(position) == regions[..done].has(@members[key].region)
    }

    found.append(@positions_of_keys(at))
  }

  positions = sorted_once(found)
  prove every at, key in @all_keys() { positions.has(at) == @is_in(regions, key) }
  proof filter_at(positions, @all_keys(), key => @is_in(regions, key))
  positions
}

// Returns the positions in `members` of one region's keys.
fn Venn.positions_of_keys(self, region: Size) -> List<Size> {
  proved require region < @regions.size

  claim every at in result { at < @members.size }
  claim every at, key in @all_keys() { result.has(at) == (@members[key].region == region) }

  keys = @regions[region].keys
  proof keys_of_region(self, region)
  positions = keys.map(key => Size(@members.position(key) else panic("a region's key is unknown")))
  positions
}

fn Venn.have_few_keys(self, regions: [Size]) -> Bool {
  var room = few_of(@members.size)
  for at in regions {
    count = @regions[at].keys.size
    if count >= room { return false }
    room -= count
  }

  true
}

// Sorts the positions, and drops any repeats.
fn sorted_once(take positions: List<Size>) -> List<Size> {
  claim is_ascending(result)
  claim every at in result { (old positions).has(at) }
  claim every at in old positions { result.has(at) }

  positions.sort()
  positions.dedup()
  positions
}

// Some lists that between them have every key of an answer, and how many regions they involve,
// where one that's in several of them counts for each.
type Scope { lists: List<Size> = [], cost: Int = 0 }

fn Scope.of(list: Size, involving: [List<Size>]) -> Scope {
  Scope { lists: [list], cost: involving[list].size }
}

fn Scope.union(take self, other: Scope) -> Scope {
  claim result.lists == old @lists + other.lists
  claim every lists: List<Size> {
    result.has(lists) == ((old self).has(lists) or other.has(lists))
  }

  @lists.extend(other.lists)
  @cost = @cost.saturating_add(other.cost)
  self
}

fn Scope.or_narrower(take self, take other: Scope?) -> Scope {
  if take other is some(narrower) and narrower.cost < @cost { narrower } else { self }
}

// Returns a scope for the keys for which the query has this answer, or none if a key that's on no
// list would have it. It only covers the keys that are on or off each list as `assumed` says.
fn Query.scope(self, answer: Bool, assumed: [(Size, Bool)], involving: [List<Size>]) -> Scope? {
  proved require @fits(involving.size)

  claim if result is some(scope) { scope.is_for(self, answer, assumed, involving.size) }

  match self {
    :in_list(list) if assumed.has((list, not answer)) => Scope {}
    :in_list(list) if answer and not assumed.has((list, true)) => Scope.of(list, involving)
    :in_list(_) => none
    :negated(part) => part.scope(not answer, assumed, involving)

    // One part is enough to make an "or" true, or an "and" false, so this needs all their scopes.
    :any_of(parts) | :all_of(parts) if answer == (self is :any_of(_)) => {
      var all = Scope {}
      for done, part in parts {
        invariant all_exist(all.lists, involving.size)
        invariant every each in parts[..done] { all.is_for(each, answer, assumed, involving.size) }

        all = all.union(try part.scope(answer, assumed, involving))
      }

      all
    }

    // Otherwise every part has to have the answer, so any one of their scopes will do.
    :any_of(parts) | :all_of(parts) => {
      var narrowest: Scope? = none
      for part in parts {
        if part.scope(answer, assumed, involving) is some(scope) {
          narrowest = scope.or_narrower(narrowest)
        }
      }

      narrowest
    }
  }
}

// A large list may only seem to be needed, as in "in this group or on that list, and not on that
// list". So this tries the keys that are on it and those that aren't apart, for as long as the
// scope costs more than the `effort` of doing that.
fn Venn.narrowest_scope(self, query: Query, assumed: [(Size, Bool)], effort: Int) -> Scope? {
  decreases max(@regions.size - effort, 0)
  require effort > 0
  proved require query.fits(@list_count)

  claim if result is some(scope) { scope.is_for(query, true, assumed, @list_count) }

  scope = try query.scope(true, assumed, @involving)
  if min(scope.cost, @regions.size) <= effort { return scope }

  list = scope.lists.max_by(each => @involving[each].size) else return scope

  // allow(deep-input): The effort doubles with each call, so there are a few dozen at most.
  on = @narrowest_scope(query, assumed + [(list, true)], 2 * effort)
  off = @narrowest_scope(query, assumed + [(list, false)], 2 * effort)
  scope.or_narrower(off.map(rest => Scope.of(list, @involving).or_narrower(on).union(rest)))
}

// A longer query is tried on every region, so that finding a scope never takes much time or stack.
const max_short_length = 1_000

// Returns how many parts the query has, counting itself, or none if that's over the limit.
fn Query.length_within(self, limit: Int) -> Int? {
  claim if result is some(length) { 0 < length <= limit }

  if limit <= 0 { return none }
  match self {
    :in_list(_) => 1
    :negated(part) => 1 + try part.length_within(limit - 1)
    :all_of(parts) | :any_of(parts) => {
      var length = 1
      for part in parts { length += try part.length_within(limit - length) }
      length
    }
  }
}
