// Plans which lists can be retired together, without losing anyone who matters.

part of venn

import ./choose

pub type Aim = in_my_order

// A key is needed if it matches `who_matters` and is on a live list, which is one that's neither a
// reference nor retired. A plan is safe if every needed key is still on a live list afterwards.
pub data PlanRequest {
  candidates: List<Size>,  // The lists that may be retired, with the one to lose soonest first.
  references: List<Size> = [],  // Nothing is sent to these, so they reach nobody.
  who_matters: Query = :all_of([]),  // This is judged on all the lists, as they were split.
  aim: Aim,
}

// Each candidate is either retired or kept, and both come in ascending order.
pub data Plan<K: Owned> { retired: List<Retired>, kept: List<Kept<K>> }

pub data Retired { list: Size }

// A candidate that stays, and the needed keys that it alone still reaches.
pub data Kept<K: Owned> { list: Size, keys: List<K> }

// A request for a plan named this list as both a candidate and a reference.
pub data CandidateIsReference { list: Size }

CandidateIsReference is Shown {
  fn text(self) -> Text { "list {@list} is both a candidate and a reference" }
}

// Returns a safe plan that meets the request's aim.
pub fn Venn.plan(self, request: PlanRequest) -> Plan<K> fails NoSuchList | CandidateIsReference {
  for list in request.candidates { check_exists(list, @list_count) }
  for list in request.references { check_exists(list, @list_count) }
  request.who_matters.check(@list_count)

  candidates = Set.of(request.candidates)
  references = Set.of(request.references)
  if request.candidates.first_where(list => references.has(list)) is some(list) {
    fail CandidateIsReference { list }
  }

  filter = request.who_matters.to_filter()
  matters = @regions.map(region => region.passes(filter))
  needs = @needs(matters, references)
  retired = match request.aim {
    :in_my_order => choose.in_order(candidates, needs)
  }

  gone = references.union(retired)
  Plan {
    retired: retired.keys().sorted().map(list => Retired { list }),
    kept: @keys_reached_alone(candidates.difference(retired).keys().sorted(), matters, gone),
  }
}

// Returns the live lists of each region whose keys are needed.
fn Venn.needs(self, matters: [Bool], references: Set<Size>) -> List<List<Size>> {
  var needs = List<List<Size>>()
  for at, region in @regions {
    if not matters[at] { continue }
    live = region.lists.filter(list => not references.has(list))
    if not live.is_empty() { needs.push(live) }
  }

  needs
}

// Gives each of `lists` the keys that matter, and that no other list has unless it's `gone`.
fn Venn.keys_reached_alone(self, lists: [Size], matters: [Bool], gone: Set<Size>) -> List<Kept<K>> {
  only_lists = @regions.map(region => region.only_list(gone))
  var reached = Map.of(lists, list => (list, List<K>()))
  for key, member in @members {
    if matters[member.region] and only_lists[member.region] is some(list) {
      if edit reached.get(list) is some(keys) { keys.push(key) }
    }
  }

  lists.map(list => Kept { list, keys: reached[list] })
}

// Returns the one list of this region that isn't gone, unless there are several or none.
fn Region.only_list(self, gone: Set<Size>) -> Size? {
  first = try @lists.first_where(list => not gone.has(list))
  if @lists.all(list => list == first or gone.has(list)) { first } else { none }
}
