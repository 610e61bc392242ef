// Plans which lists can be retired together, without losing anyone who matters.

part of venn

import ./retire

// `in_my_order` takes each candidate in turn, and retires it if that's safe. `as_many_as_possible`
// retires as many as any safe plan does, and breaks a tie by retiring the earlier candidate.
pub type Aim = in_my_order | as_many_as_possible

// A key is needed if it matches `who_matters` and is on a live list, which is one that's neither a
// reference nor retired. A plan is safe if every needed key is still on a live list afterwards.
pub data PlanRequest {
  candidates: List<Size>,  // The lists that may be retired, with the one to lose soonest first.
  references: List<Size> = [],  // Nothing is sent to these, so they reach nobody.
  who_matters: Query = :all_of([]),  // This is judged on all the lists, before any is retired.
  aim: Aim,
}

// Each candidate is either retired or kept, and both come in ascending order.
pub data Plan<K: Owned, T: Owned> {
  retired: List<Retired>,
  kept: List<Kept<K>>,
  let_go: List<T>,  // The first item for each key that was on a live list, and no longer is.
}

// Each different key of a retired list counts towards the first live list that still has it, or
// else as let go. `remaining` is in ascending order, and leaves out the lists that get no keys.
pub data Retired { list: Size, remaining: List<Share>, let_go: Int }

pub data Share { list: Size, count: Int }

// A candidate that stays, and the needed keys that it alone still reaches.
pub data Kept<K: Owned> { list: Size, keys: List<K> }

// A request for a plan named this list as both a candidate and a reference.
pub data CandidateIsReference { list: Size }

CandidateIsReference is Shown {
  fn text(self) -> Text { "list {@list} is both a candidate and a reference" }
}

// The aim was `as_many_as_possible`, and `count` candidates were contested, which is more than 20.
pub type TooManyContested = retire.TooManyContested

// Returns a safe plan that meets the request's aim.
pub fn Venn.plan(self, request: PlanRequest) -> Plan<K, T>
    fails NoSuchList | CandidateIsReference | TooManyContested {
  spec is_valid = request.fits(@list_count) and not request.has_overlap()

  claim never panics except ["deep recursion"]
  claim terminates
  claim (fails NoSuchList) == not request.fits(@list_count)
  claim (fails CandidateIsReference) == (request.fits(@list_count) and request.has_overlap())
  claim (fails TooManyContested) == (is_valid and @is_over_limit(request))
  claim if fails NoSuchList(problem) { request.is_missing(problem, @list_count) }
  claim if fails CandidateIsReference(problem) {
    request.candidates.has(problem.list) and request.references.has(problem.list)
  }

  claim if fails TooManyContested(problem) { problem.count == @contested_count(request) }
  claim if succeeds { @meets_aim(request, result.retired_lists()) }
  claim if succeeds { @is_reported(request, result) }

  request.check(@list_count)
  filter = request.who_matters.to_filter()
  matters = @regions.map(region => region.passes(filter))
  before = @reach_without(request.references)
  retired = @lists_to_retire(request, @needs(before, matters, proof_only(request)))
  @report(request, retired, before, matters)
}

fn PlanRequest.check(self, list_count: Size) fails NoSuchList | CandidateIsReference {
  claim succeeds == (@fits(list_count) and not @has_overlap())
  claim (fails NoSuchList) == not @fits(list_count)
  claim if fails NoSuchList(problem) { @is_missing(problem, list_count) }
  claim if fails CandidateIsReference(problem) {
    @candidates.has(problem.list) and @references.has(problem.list)
  }

  for list in @candidates { check_exists(list, list_count) }
  for list in @references { check_exists(list, list_count) }
  @who_matters.check(list_count)

  references = Set.of(@references)
  if @candidates.first_where(list => references.has(list)) is some(list) {
    fail CandidateIsReference { list }
  }
}

// For each region, the lists that still reach its keys once some are gone.
type Reach { live: List<List<Size>>, gone: ProofOnly<List<Size>> }

fn Venn.reach_without(self, gone: List<Size>) -> Reach {
  claim result.gone == gone and @has_reach(result)

  is_gone = Set.of(gone)
  live = @regions.map(region => region.lists_without(is_gone))
  proof same_gone(@regions, is_gone.keys(), gone)
  Reach { live, gone: proof_only(gone) }
}

fn Region.lists_without(self, gone: Set<Size>) -> List<Size> {
  claim result == except(@lists, gone.keys())

  // This step keeps the search short for callers (see proofs/README.md).
  proof except_by_test(@lists, gone.keys(), list => not gone.has(list))
  @lists.filter(list => not gone.has(list))
}

// Returns the live lists of each region whose keys are needed.
fn Venn.needs(
  self,
  before: Reach,
  matters: [Bool],
  request: ProofOnly<PlanRequest>,
) -> List<List<Size>> {
  proved require matters == @regions.map(region => request.who_matters.holds(region.lists))
  proved require before.gone == request.references and @has_reach(before)

  claim @has_needs(request, result)
  claim every need in result { need.size > 0 and need.all_distinct(list => list) }

  var needs = List<List<Size>>()
  for at, live in before.live {
    invariant every need in needs { need.size > 0 and need.all_distinct(list => list) }
    invariant every need in needs {
      any key in @all_keys() {
        @is_needed(request, key) and need == @live_lists(request, [], key)
      }
    }

    invariant every done, each in before.live[..at] {
      if matters[done] and each.size > 0 { needs.has(each) }
    }

    prove @all_keys().has(@regions[at].keys[0])
      and lists_with(@source, @regions[at].keys[0]) == @regions[at].lists
    prove live == @live_lists(request, [], @regions[at].keys[0])
    if matters[at] and not live.is_empty() { needs.push(live) }
  }

  prove every key in @all_keys() {
    before.live[@members[key].region] == @live_lists(request, [], key)
  }

  needs
}

fn Venn.lists_to_retire(self, request: PlanRequest, needs: [List<Size>]) -> List<Size>
    fails TooManyContested {
  proved require @has_needs(request, needs)
  proved require every need in needs { need.size > 0 and need.all_distinct(list => list) }

  claim fails == @is_over_limit(request)
  claim if fails problem { problem.count == @contested_count(request) }
  claim if succeeds { @meets_aim(request, result) and is_ascending(result) }

  candidates = in_first_places(request.candidates)
  proof contested_by_keys(self, request, needs)
  retired = match request.aim {
    :in_my_order => retire.in_order(candidates, needs)
    :as_many_as_possible => retire.as_many_as_possible(candidates, needs)
  }

  lists = ascending(retired)
  proof aim_by_needs(self, request, needs, retired.keys(), lists)
  lists
}

// A list that's named twice counts once, at its first place.
fn in_first_places(lists: [Size]) -> Set<Size> {
  claim result.keys() == distinct(lists)

  // `Set.of` does the same, but its order takes a long search in callers (see proofs/README.md).
  var firsts = Set<Size>()
  for at, list in lists {
    invariant firsts.keys() == distinct(lists[..at])

    // This step keeps the search short.
    proof distinct_with(lists[..at], list)
    firsts.add(list)
  }

  firsts
}

fn ascending(lists: Set<Size>) -> List<Size> {
  claim is_ascending(result)
  claim every list in result { lists.has(list) }
  claim every list in lists { result.has(list) }

  lists.keys().sorted()
}

fn Venn.report(
  self,
  request: PlanRequest,
  retired: [Size],
  before: Reach,
  matters: [Bool],
) -> Plan<K, T> {
  proved require matters == @regions.map(region => request.who_matters.holds(region.lists))
  proved require before.gone == request.references and @has_reach(before)
  proved require is_ascending(retired) and every list in retired { list < @list_count }

  claim result.retired_lists() == retired
  claim @is_reported(request, result)

  after = @reach_without(request.references + retired)
  kept = ascending(Set.of(request.candidates).difference(Set.of(retired)))
  plan = Plan {
    retired: retired.map(list => @share_out(list, after)),
    kept: @keys_reached_alone(kept, after, matters, proof_only(request.who_matters)),
    let_go: @items_lost(before, after),
  }

  prove plan.retired_lists() == retired
  prove every list in request.candidates { retired.has(list) or kept.has(list) }
  prove every list in kept { request.candidates.has(list) and not retired.has(list) }
  plan
}

// Counts where a retired list's keys remain.
fn Venn.share_out(self, list: Size, after: Reach) -> Retired {
  proved require list < @list_count and @has_reach(after)

  claim result.list == list and @is_shared_out(result, after.gone)

  var counts = Map<Size, Int>(), let_go = 0
  proof distinct_count_fits(self, list)
  for done, at in @involving[list] {
    invariant every _, count in counts { count > 0 }
    invariant every heir: Size {
      (counts.get(heir) else 0)
        == @involving[list][..done].sum(each => size_if_left_on(@regions[each], after.gone, heir))
    }

    invariant let_go >= 0
      and let_go == @involving[list][..done].sum(each => size_if_let_go(@regions[each], after.gone))
    invariant counts.values().sum() + let_go
      == @involving[list][..done].sum(each => @regions[each].keys.size)

    count = @regions[at].keys.size
    prove @involving[list][..done + 1].sum(each => @regions[each].keys.size) <= @members.size
    prove after.live[at] == except(@regions[at].lists, after.gone)
    prove every total in counts.values() { total > 0 }
    prove counts.values().sum() >= 0
    prove counts.values().sum() + let_go + count <= @members.size
    prove every _, total in counts { total <= counts.values().sum() }
    if after.live[at].first() is some(heir) {
      counts.get_or_insert(heir, 0) += count
    } else {
      let_go += count
    }
  }

  proof total_by_regions(self, list)
  proof lost_by_regions(self, list, after.gone)
  prove every heir: Size {
    (counts.get(heir) else 0) == @count_left_on(list, after.gone, heir)
  } by {
    share_by_regions(self, list, after.gone, heir)
  }

  Retired { list, remaining: to_shares(counts), let_go }
}

fn to_shares(counts: Map<Size, Int>) -> List<Share> {
  claim is_ascending(result.map(share => share.list))
  claim every share in result { counts.get(share.list) == share.count }
  claim every list, _ in counts { result.any(share => share.list == list) }
  claim result.sum(share => share.count) == counts.values().sum()

  shares = counts.map((list, count) => Share { list, count })
  shares.sorted_by(share => share.list)
}

// Gives each of `lists` the keys that matter, and that it alone still reaches.
fn Venn.keys_reached_alone(
  self,
  lists: [Size],
  after: Reach,
  matters: [Bool],
  who_matters: ProofOnly<Query>,
) -> List<Kept<K>> {
  proved require matters == @regions.map(region => who_matters.holds(region.lists))
    and @has_reach(after)

  claim result.map(kept => kept.list) == lists
  claim every kept in result {
    kept.keys == @all_keys().filter(key => @is_only_on(key, kept.list, who_matters, after.gone))
  }

  var reached = Map.of(lists, list => (list, List<K>()))
  spec var done = 0
  for key, member in @members {
    invariant every list in lists { reached.has(list) }
    invariant every list, keys in reached {
      keys == @all_keys()[..done].filter(each => @is_only_on(each, list, who_matters, after.gone))
    }

    prove key == @all_keys()[done]
    prove after.live[member.region] == except(lists_with(@source, key), after.gone)
    prove matters[member.region] == who_matters.holds(lists_with(@source, key))
    spec done += 1
    if matters[member.region] and after.live[member.region] is [list] {
      if edit reached.get(list) is some(keys) { keys.push(key) }
    }
  }

  lists.map(list => Kept { list, keys: reached[list] })
}

fn Venn.items_lost(self, before: Reach, after: Reach) -> List<T> {
  proved require @has_reach(before) and @has_reach(after)

  claim identical(result, @keys_lost(before.gone, after.gone).map(key => @members[key].item))

  is_lost = List.filled_by(
    @regions.size,
    at => after.live[at].is_empty() and not before.live[at].is_empty(),
  )
  proof filter_same(
    @all_keys(),
    key => is_lost[@members[key].region],
    key => @is_lost(key, before.gone, after.gone),
  )
  @items_where(is_lost)
}

// The claims above are written in terms of these definitions, which are never compiled.

// Whether the request only names lists that exist.
pub spec fn PlanRequest.fits(self, list_count: Int) -> Bool {
  (every list in @candidates { list < list_count })
    and (every list in @references { list < list_count })
    and @who_matters.fits(list_count)
}

// Whether some list is both a candidate and a reference.
pub spec fn PlanRequest.has_overlap(self) -> Bool {
  any list in @candidates { @references.has(list) }
}

// Whether this holds the true number of lists, and a list that's named and isn't among them.
pub spec fn PlanRequest.is_missing(self, problem: NoSuchList, list_count: Int) -> Bool {
  problem.list_count == list_count
    and problem.list >= list_count
    and (@candidates.has(problem.list)
      or @references.has(problem.list)
      or @who_matters.names(problem.list))
}

pub spec fn except(lists: [Int], gone: [Int]) -> [Int] {
  claim if is_ascending(lists) { is_ascending(result) }
  claim every list in result { lists.has(list) and not gone.has(list) }
  claim every list in lists { gone.has(list) or result.has(list) }

  lists.filter(list => not gone.has(list))
}

// This is `has` for any Int. On a `List<Size>`, such as a request's candidates, `has` would convert
// `list` to a Size. That panics if it's out of range, and a claim that panics counts as false.
pub spec fn holds(lists: [Int], list: Int) -> Bool { lists.has(list) }

// The live lists that have this key, once the `retired` ones have gone.
pub spec fn Venn.live_lists(self, request: PlanRequest, retired: [Int], key: K) -> [Int] {
  except(lists_with(@source, key), request.references + retired)
}

pub spec fn Venn.is_needed(self, request: PlanRequest, key: K) -> Bool {
  request.who_matters.holds(lists_with(@source, key)) and @live_lists(request, [], key).size > 0
}

pub spec fn Venn.is_safe(self, request: PlanRequest, retired: [Int]) -> Bool {
  every key in @all_keys() {
    if @is_needed(request, key) { @live_lists(request, retired, key).size > 0 }
  }
}

// Whether the list has a needed key whose live lists are all candidates that could go alone.
pub spec fn Venn.is_contested(self, request: PlanRequest, list: Int) -> Bool {
  opaque

  any key in @all_keys() { @is_contested_over(request, list, key) }
}

pub spec fn Venn.is_contested_over(self, request: PlanRequest, list: Int, key: K) -> Bool {
  @is_needed(request, key)
    and @live_lists(request, [], key).has(list)
    and @are_free(request, @live_lists(request, [], key))
}

// Whether each of these lists is a candidate that could go alone.
pub spec fn Venn.are_free(self, request: PlanRequest, lists: [Int]) -> Bool {
  opaque

  every list in lists {
    holds(request.candidates, list) and @is_safe(request, [list])
  }
}

pub spec fn Venn.contested_count(self, request: PlanRequest) -> Int {
  distinct(request.candidates).count(list => @is_contested(request, list))
}

pub spec fn Venn.is_over_limit(self, request: PlanRequest) -> Bool {
  request.aim == :as_many_as_possible and @contested_count(request) > 20
}

// Whether each candidate is retired exactly when that's safe, given the earlier ones that are.
pub spec fn Venn.is_in_order(self, request: PlanRequest, retired: [Int]) -> Bool {
  every at, list in request.candidates {
    retired.has(list) == @is_safe(request, request.retired_before(at, retired) + [list])
  }
}

pub spec fn PlanRequest.retired_before(self, at: Int, retired: [Int]) -> [Int] {
  require 0 <= at <= @candidates.size

  claim every list in result { retired.has(list) }
  claim every list in @candidates[..at] {
    if retired.has(list) { result.has(list) }
  }

  @candidates[..at].filter(list => retired.has(list))
}

// Whether no safe plan retires more candidates, or as many and the earliest on which they differ.
pub spec fn Venn.is_unbeaten(self, request: PlanRequest, retired: [Int]) -> Bool {
  every other: List<Size> {
    if @is_safe(request, other) {
      retire.is_as_good(distinct(request.candidates), retired, other)
    }
  }
}

// Whether retiring these lists is safe, retires only candidates, and is what the aim asks for.
pub spec fn Venn.meets_aim(self, request: PlanRequest, retired: [Int]) -> Bool {
  (every list in retired { holds(request.candidates, list) })
    and @is_safe(request, retired)
    and match request.aim {
      :in_my_order => @is_in_order(request, retired)
      :as_many_as_possible => @is_unbeaten(request, retired)
    }
}

pub spec fn Plan.retired_lists(self) -> [Int] { @retired.map(retired => retired.list) }

// Whether the plan says truly what retiring its lists does.
pub spec fn Venn.is_reported(self, request: PlanRequest, plan: Plan<K, T>) -> Bool {
  retired = plan.retired_lists()
  kept = plan.kept.map(each => each.list)
  gone = request.references + retired
  is_ascending(retired)
    and is_ascending(kept)
    and (every list in request.candidates { retired.has(list) or kept.has(list) })
    and (every list in kept { holds(request.candidates, list) and not retired.has(list) })
    and (every each in plan.retired { @is_shared_out(each, gone) })
    and (every each in plan.kept {
      each.keys == @all_keys().filter(key => @is_only_on(key, each.list, request.who_matters, gone))
    })
    and identical(plan.let_go, @keys_lost(request.references, gone).map(key => @members[key].item))
}

// Whether a retired list's counts are right, and add up to its number of different keys.
pub spec fn Venn.is_shared_out(self, retired: Retired, gone: [Int]) -> Bool {
  retired.list < @source.size
    and is_ascending(retired.remaining.map(share => share.list))
    and (every share in retired.remaining {
      0 < share.count and share.count == @count_left_on(retired.list, gone, share.list)
    })
    and (every heir in 0..@list_count {
      @count_left_on(retired.list, gone, heir) == 0
        or retired.remaining.any(share => share.list == heir)
    })
    and retired.let_go == @count_let_go(retired.list, gone)
    and retired.remaining.sum(share => share.count) + retired.let_go
      == distinct(@source[retired.list]).size
}

// How many of a list's keys have `heir` as the lowest-numbered of their lists that isn't gone.
pub spec fn Venn.count_left_on(self, list: Int, gone: [Int], heir: Int) -> Int {
  @all_keys().count(
    key => lists_with(@source, key).has(list)
      and except(lists_with(@source, key), gone).first() == heir
  )
}

// How many of a list's keys have no list that isn't gone.
pub spec fn Venn.count_let_go(self, list: Int, gone: [Int]) -> Int {
  @all_keys().count(
    key => lists_with(@source, key).has(list) and except(lists_with(@source, key), gone).size == 0
  )
}

// Whether the key matters, and this is the only one of its lists that isn't gone.
pub spec fn Venn.is_only_on(self, key: K, list: Int, who_matters: Query, gone: [Int]) -> Bool {
  who_matters.holds(lists_with(@source, key)) and except(lists_with(@source, key), gone) == [list]
}

pub spec fn Venn.keys_lost(self, gone_before: [Int], gone_after: [Int]) -> [K] {
  @all_keys().filter(key => @is_lost(key, gone_before, gone_after))
}

pub spec fn Venn.is_lost(self, key: K, gone_before: [Int], gone_after: [Int]) -> Bool {
  except(lists_with(@source, key), gone_before).size > 0
    and except(lists_with(@source, key), gone_after).size == 0
}
