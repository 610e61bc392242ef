// Plans which lists can be retired together, without losing anyone who matters.

part of venn

import ./choose

// `in_my_order` takes each candidate in turn, and retires it if that's safe. `as_many_as_possible`
// retires as many as any safe plan does, and breaks a tie by retiring the earlier candidate.
pub type Aim = in_my_order | as_many_as_possible

// A key is needed if it matches `who_matters` and is on a live list, which is one that's neither a
// reference nor retired. A plan is safe if every needed key is still on a live list afterwards.
pub data PlanRequest {
  candidates: List<Size>,  // The lists that may be retired, with the one to lose soonest first.
  references: List<Size> = [],  // Nothing is sent to these, so they reach nobody.
  who_matters: Query = :all_of([]),  // This is judged on all the lists, as they were split.
  aim: Aim,
}

// Each candidate is either retired or kept, and both come in ascending order.
pub data Plan<K: Owned, T: Owned> {
  retired: List<Retired>,
  kept: List<Kept<K>>,
  let_go: List<T>,  // The first item for each key that was on a live list, and no longer is.
}

// Each different key of a retired list counts towards the first live list that still has it, or
// else as let go. `remaining` is in ascending order, and leaves out the lists that get no keys.
pub data Retired { list: Size, remaining: List<Share>, let_go: Int }

pub data Share { list: Size, count: Int }

// A candidate that stays, and the needed keys that it alone still reaches.
pub data Kept<K: Owned> { list: Size, keys: List<K> }

// A request for a plan named this list as both a candidate and a reference.
pub data CandidateIsReference { list: Size }

CandidateIsReference is Shown {
  fn text(self) -> Text { "list {@list} is both a candidate and a reference" }
}

// The aim was `as_many_as_possible`, and `count` candidates were contested, which is more than 20.
pub type TooManyContested = choose.TooManyContested

// Returns a safe plan that meets the request's aim.
pub fn Venn.plan(self, request: PlanRequest) -> Plan<K, T>
    fails NoSuchList | CandidateIsReference | TooManyContested {
  for list in request.candidates { check_exists(list, @list_count) }
  for list in request.references { check_exists(list, @list_count) }
  request.who_matters.check(@list_count)

  candidates = Set.of(request.candidates)
  references = Set.of(request.references)
  if request.candidates.first_where(list => references.has(list)) is some(list) {
    fail CandidateIsReference { list }
  }

  filter = request.who_matters.to_filter()
  matters = @regions.map(region => region.passes(filter))
  needs = @needs(matters, references)
  retired = match request.aim {
    :in_my_order => choose.in_order(candidates, needs)
    :as_many_as_possible => choose.as_many_as_possible(candidates, needs)
  }

  gone = references.union(retired)
  heirs = @regions.map(region => region.first_list(gone))
  Plan {
    retired: retired.keys().sorted().map(list => @share_out(list, heirs)),
    kept: @keys_reached_alone(candidates.difference(retired).keys().sorted(), matters, gone),
    let_go: @items_where(region => {
      region.first_list(references) is not none and region.first_list(gone) is none
    }),
  }
}

// Returns the live lists of each region whose keys are needed.
fn Venn.needs(self, matters: [Bool], references: Set<Size>) -> List<List<Size>> {
  var needs = List<List<Size>>()
  for at, region in @regions {
    if not matters[at] { continue }
    live = region.lists.filter(list => not references.has(list))
    if not live.is_empty() { needs.push(live) }
  }

  needs
}

// Counts where a retired list's keys remain. `heirs` has each region's first live list.
fn Venn.share_out(self, list: Size, heirs: [Size?]) -> Retired {
  var counts = Map<Size, Int>(), let_go = 0
  for at in @involving[list] {
    count = @regions[at].keys.size
    if heirs[at] is some(heir) { counts.get_or_insert(heir, 0) += count } else { let_go += count }
  }

  remaining = counts.map((heir, count) => Share { list: heir, count })
  Retired { list, remaining: remaining.sorted_by(share => share.list), let_go }
}

// Gives each of `lists` the keys that matter, and that no other list has unless it's `gone`.
fn Venn.keys_reached_alone(self, lists: [Size], matters: [Bool], gone: Set<Size>) -> List<Kept<K>> {
  only_lists = @regions.map(region => region.only_list(gone))
  var reached = Map.of(lists, list => (list, List<K>()))
  for key, member in @members {
    if matters[member.region] and only_lists[member.region] is some(list) {
      if edit reached.get(list) is some(keys) { keys.push(key) }
    }
  }

  lists.map(list => Kept { list, keys: reached[list] })
}

// Returns the lowest-numbered list of this region that isn't gone.
fn Region.first_list(self, gone: Set<Size>) -> Size? {
  @lists.first_where(list => not gone.has(list))
}

// Returns the one list of this region that isn't gone, unless there are several or none.
fn Region.only_list(self, gone: Set<Size>) -> Size? {
  first = try @first_list(gone)
  if @lists.all(list => list == first or gone.has(list)) { first } else { none }
}
