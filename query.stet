// Answers queries. A query is checked, and made into a `Filter` that tests one region at a time. If
// it's confined to a few small lists, which are its `Scope`, only their regions are tested.

part of venn

// A condition on the lists that a key is in. `all_of` is "and", `any_of` is "or" and `negated` is
// "not". An empty `all_of` matches every key, and an empty `any_of` matches none.
pub type Query = in_list(Size) | all_of(List<Query>) | any_of(List<Query>) | negated(Query)

// Returns the first item for each key that matches the query.
pub fn Venn.items_matching(self, query: Query) -> List<T> fails NoSuchList {
  claim never panics except ["deep recursion"]
  claim terminates
  claim succeeds == query.fits(@list_count)
  claim if fails problem { problem.is_about(query, @list_count) }
  claim if succeeds {
    identical(result, @keys_matching(query).map(key => @members[key].item))
  }

  query.check(@list_count)
  regions = @regions_matching(query)

  // A key matches exactly when its region does.
  proof keys_by_regions(self, regions, lists => query.holds(lists))
  @items_in(regions)
}

// Returns how many keys match the query, without visiting them.
pub fn Venn.count_matching(self, query: Query) -> Int fails NoSuchList {
  claim never panics except ["deep recursion"]
  claim terminates
  claim succeeds == query.fits(@list_count)
  claim if fails problem { problem.is_about(query, @list_count) }
  claim if succeeds { result == @keys_matching(query).size }

  query.check(@list_count)
  regions = @regions_matching(query)
  proof count_at(self, regions, lists => query.holds(lists))
  @key_count_in(regions)
}

// Returns how many keys these regions have.
fn Venn.key_count_in(self, regions: [Size]) -> Int {
  proved require every at in regions { at < @regions.size }
  proved require regions.sum(at => @regions[at].keys.size) <= @members.size

  claim never panics
  claim result == regions.sum(at => @regions[at].keys.size)

  regions.sum(at => @regions[at].keys.size)
}

// If an unknown list counted as empty, a slip in "not on the opt-out list" would match everyone.
fn Query.check(self, list_count: Size) fails NoSuchList {
  claim succeeds == @fits(list_count)
  claim if fails problem { problem.is_about(self, list_count) }

  match self {
    :in_list(list) => check_exists(list, list_count)
    :all_of(parts) | :any_of(parts) => for part in parts { part.check(list_count) }
    :negated(part) => part.check(list_count)
  }
}

// Returns the positions of the regions whose keys match the query.
fn Venn.regions_matching(self, query: Query) -> List<Size> {
  proved require query.fits(@list_count)

  claim are_positions_of(result, @regions, region => query.holds(region.lists))

  filter = query.to_filter()
  var regions = @regions_to_try(query)
  regions.retain(at => @regions[at].passes(filter))
  regions
}

// A query with the lists of each long "or" or "and" gathered into sets, so that a region needn't be
// tested against them one by one. A key passes if it's in any list of `inside`, or is missing from
// any list of `outside`, or fails any filter of `failing`.
type Filter { inside: Set<Size> = Set(), outside: Set<Size> = Set(), failing: List<Filter> = [] }

fn Query.to_filter(self) -> Filter {
  claim every lists: List<Size> { result.holds(lists) == @holds(lists) }

  var filter = Filter {}
  filter.allow(self, true)
  filter
}

// Also lets through the keys for which the query has this answer.
fn Filter.allow(edit self, query: Query, answer: Bool) {
  claim every lists: List<Size> {
    @holds(lists) == ((old self).holds(lists) or query.holds(lists) == answer)
  }

  match query {
    :in_list(list) => if answer { @inside.add(list) } else { @outside.add(list) }
    :negated(part) => @allow(part, not answer)

    // One part is enough to make an "or" true, or an "and" false.
    :any_of(parts) if answer => @allow_each(parts, true)
    :all_of(parts) if not answer => @allow_each(parts, false)

    // Otherwise no part may have the opposite answer.
    :any_of(parts) | :all_of(parts) => {
      var opposite = Filter {}
      opposite.allow_each(parts, not answer)
      @failing.push(opposite)
    }
  }
}

fn Filter.allow_each(edit self, parts: [Query], answer: Bool) {
  claim every lists: List<Size> {
    @holds(lists) == ((old self).holds(lists) or parts.any(part => part.holds(lists) == answer))
  }

  for part in parts { @allow(part, answer) }
}

fn Region.passes(self, filter: Filter) -> Bool {
  claim result == filter.holds(@lists)

  is_inside = if filter.inside.size < @lists.size {
    filter.inside.any(list => @involves(list))
  } else {
    @lists.any(list => filter.inside.has(list))
  }

  // `outside` has no repeats, so that search ends once it has used up the region's lists.
  is_inside
    or filter.outside.any(list => not @involves(list))
    or filter.failing.any(other => not @passes(other))
}

// Returns the positions of some regions, which include all those that match the query.
fn Venn.regions_to_try(self, query: Query) -> List<Size> {
  proved require query.fits(@list_count)

  claim is_ascending(result) and every at in result { at < @regions.size }
  claim every at, region in @regions {
    if query.holds(region.lists) { result.has(at) }
  }

  // A step of working out a scope costs more than trying a region does, and mustn't outweigh it.
  if query.length_within(max_short_length) is some(length)
      and @narrowest_scope(query, [], 16 * length) is some(scope)
      and scope.cost < few_of(@regions.size) {
    return @regions_involving(scope.lists)
  }

  List.filled_by(@regions.size, at => Size(at))
}

// Returns the positions of the regions that involve any of these lists.
fn Venn.regions_involving(self, lists: [Size]) -> List<Size> {
  proved require all_exist(lists, @list_count)

  claim is_ascending(result) and every at in result { at < @regions.size }
  claim every at, region in @regions { result.has(at) == lists.any(list => region.lists.has(list)) }

  var found = List<Size>()
  for done, list in lists {
    invariant every at in found { at < @regions.size }
    invariant every at, region in @regions {
      found.has(at) == lists[..done].any(each => region.lists.has(each))
    }

    found.extend(@involving[list])
  }

  sorted_once(found)
}

// A longer query is tried on every region, so that finding a scope never takes much time or stack.
const max_short_length = 1_000

// Returns how many parts the query has, counting itself, or none if that's over the limit.
fn Query.length_within(self, limit: Int) -> Int? {
  claim if result is some(length) { 0 < length <= limit }

  if limit <= 0 { return none }
  match self {
    :in_list(_) => 1
    :negated(part) => 1 + try part.length_within(limit - 1)
    :all_of(parts) | :any_of(parts) => {
      var length = 1
      for part in parts { length += try part.length_within(limit - length) }
      length
    }
  }
}

// Some lists that between them have every key of an answer, and how many regions they involve,
// where one that's in several of them counts for each.
type Scope { lists: List<Size> = [], cost: Int = 0 }

fn Scope.of(list: Size, involving: [List<Size>]) -> Scope {
  Scope { lists: [list], cost: involving[list].size }
}

fn Scope.union(take self, other: Scope) -> Scope {
  claim result.lists == old @lists + other.lists
  claim every lists: List<Size> {
    result.has(lists) == ((old self).has(lists) or other.has(lists))
  }

  @lists.extend(other.lists)
  @cost = @cost.saturating_add(other.cost)
  self
}

fn Scope.or_narrower(take self, take other: Scope?) -> Scope {
  if take other is some(narrower) and narrower.cost < @cost { narrower } else { self }
}

// Returns a scope for the keys for which the query has this answer, or none if a key that's on no
// list would have it. It only covers the keys that are on or off each list as `assumed` says.
fn Query.scope(self, answer: Bool, assumed: [(Size, Bool)], involving: [List<Size>]) -> Scope? {
  proved require @fits(involving.size)

  claim if result is some(scope) { scope.is_for(self, answer, assumed, involving.size) }

  match self {
    :in_list(list) if assumed.has((list, not answer)) => Scope {}
    :in_list(list) if answer and not assumed.has((list, true)) => Scope.of(list, involving)
    :in_list(_) => none
    :negated(part) => part.scope(not answer, assumed, involving)

    // One part is enough to make an "or" true, or an "and" false, so this needs all their scopes.
    :any_of(parts) | :all_of(parts) if answer == (self is :any_of(_)) => {
      var all = Scope {}
      for done, part in parts {
        invariant all_exist(all.lists, involving.size)
        invariant every each in parts[..done] { all.is_for(each, answer, assumed, involving.size) }

        all = all.union(try part.scope(answer, assumed, involving))
      }

      all
    }

    // Otherwise every part has to have the answer, so any one of their scopes will do.
    :any_of(parts) | :all_of(parts) => {
      var narrowest: Scope? = none
      for part in parts {
        if part.scope(answer, assumed, involving) is some(scope) {
          narrowest = scope.or_narrower(narrowest)
        }
      }

      narrowest
    }
  }
}

// A large list may only seem to be needed, as in "in this group or on that list, and not on that
// list". So this tries the keys that are on it and those that aren't apart, for as long as the
// scope costs more than the `effort` of doing that.
fn Venn.narrowest_scope(self, query: Query, assumed: [(Size, Bool)], effort: Int) -> Scope? {
  decreases max(@regions.size - effort, 0)
  require effort > 0
  proved require query.fits(@list_count)

  claim if result is some(scope) { scope.is_for(query, true, assumed, @list_count) }

  scope = try query.scope(true, assumed, @involving)
  if min(scope.cost, @regions.size) <= effort { return scope }

  list = scope.lists.max_by(each => @involving[each].size) else return scope

  // The keys that are off the list need a scope of their own.
  // allow(deep-input): The effort doubles with each call, so there are a few dozen at most.
  off = @narrowest_scope(query, assumed + [(list, false)], 2 * effort) else return scope

  // Those that are on it are covered by the list itself, unless something narrower will do.
  narrower = @narrowest_scope(query, assumed + [(list, true)], 2 * effort)
  on = Scope.of(list, @involving).or_narrower(narrower)

  // Every key is one or the other, so the two together are a scope, which may beat the first.
  scope.or_narrower(on.union(off))
}

// The claims above are written in terms of these definitions, which are never compiled.

// Whether the query only names lists that exist.
pub spec fn Query.fits(self, list_count: Int) -> Bool {
  match self {
    :in_list(list) => list < list_count
    :all_of(parts) | :any_of(parts) => every part in parts { part.fits(list_count) }
    :negated(part) => part.fits(list_count)
  }
}

// Whether the query names this list anywhere.
pub spec fn Query.names(self, list: Int) -> Bool {
  match self {
    :in_list(named) => named == list
    :all_of(parts) | :any_of(parts) => any part in parts { part.names(list) }
    :negated(part) => part.names(list)
  }
}

// Whether this holds the true number of lists, and a list that the query names and isn't among
// them.
pub spec fn NoSuchList.is_about(self, query: Query, list_count: Int) -> Bool {
  @list_count == list_count and @list >= list_count and query.names(@list)
}

// Whether the query is true of a key that's in just these lists.
pub spec fn Query.holds(self, lists: [Int]) -> Bool {
  match self {
    :in_list(list) => lists.has(list)
    :all_of(parts) => every part in parts { part.holds(lists) }
    :any_of(parts) => any part in parts { part.holds(lists) }
    :negated(part) => not part.holds(lists)
  }
}

pub spec fn Venn.keys_matching(self, query: Query) -> [K] {
  claim result.all_distinct(key => key)
  claim every key in result {
    @all_keys().has(key) and query.holds(lists_with(@source, key))
  }

  @all_keys().filter(key => query.holds(lists_with(@source, key)))
}
