// Times each call on large inputs of several shapes, and checks that the answers agree.
import random
import venn { PlanRequest, Query }

fn timed<R: Owned, E>(title: Str, work: fn() -> R fails E) -> R fails E {
  start = Clock.monotonic()
  answer = work()
  Console.print("  {title}: {(Clock.monotonic() - start).ms()} ms")
  answer
}

// Each list has `size` addresses, drawn with repeats from `people`.
fn measure(list_count: Size, size: Size, people: Size) {
  Console.print("{list_count} lists of {size}, drawn from {people} people")
  var rng = random.new(1)
  lists = List.filled_by(list_count, _ => {
    List.filled_by(size, _ => "person{rng.below(people)}@example.org")
  })

  diagram = timed("split", () => venn.split(lists, email => email))
  Console.print("  {diagram.key_count()} keys in {diagram.regions.size} regions")
  _ = timed("overlaps", () => diagram.overlaps())
  _ = timed("containments", () => diagram.containments())
  _ = timed("redundant_lists", () => diagram.redundant_lists())
  everyone = timed("keys_in_at_least", () => diagram.keys_in_at_least(1))
  query: Query = :all_of([:any_of([:in_list(0), :in_list(1)]), :negated(:in_list(0))])
  newcomers = timed("items_matching", () => diagram.items_matching(query))
  candidates = List.filled_by(list_count, list => Size(list))
  plan = timed("plan", () => diagram.plan(PlanRequest { candidates, aim: :in_my_order }))
  few = timed("select of two lists", () => diagram.select([1, 0]))
  backward = timed("select of every list", () => diagram.select(candidates.reversed()))

  if not plan.let_go.is_empty()
      or everyone.size != diagram.regions.sum(region => region.keys.size)
      or newcomers.size != Set.of(lists[1]).difference(Set.of(lists[0])).size
      or diagram.distinct_count(0) != Set.of(lists[0]).size
      or few.items_matching(:negated(:in_list(1))) != newcomers
      or backward.keys_in_at_least(1) != everyone
      or backward.regions.size != diagram.regions.size {
    panic("the answers disagree")
  }
}

// Twenty lists are all contested over a million keys. The keys take turns at each combination of
// `least` lists or more, so there are as many regions as there can be, and `least - 1` lists can
// go.
fn plan_twenty_contested(least: Size) {
  Console.print("20 contested lists, with each key on {least} or more")
  combinations = List.filled_by(1 << 20, mask => mask).filter(mask => mask.count_ones() >= least)
  keys = List.filled_by(1 << 20, key => key)
  lists = List.filled_by(20, list => {
    keys.filter(key => ((combinations[key % combinations.size] >> list) & 1) == 1)
  })

  diagram = timed("split", () => venn.split(lists, key => key))
  candidates = List.filled_by(20, list => Size(list))
  start = Clock.monotonic()
  plan = timed("plan", () => diagram.plan(PlanRequest { candidates, aim: :as_many_as_possible }))
  if Clock.monotonic() - start > 30s { panic("the plan took far more than a few seconds") }
  if plan.retired.map(retired => retired.list) != candidates[..least - 1] {
    panic("the plan retires the wrong lists")
  }
}

// The proofs leave out running out of stack, so this tries a query that's nested very deeply.
fn ask_deep_query(depth: Size) {
  Console.print("a query that's nested {depth} deep")
  var query: Query = :in_list(0)
  for _ in 0..depth / 2 { query = :all_of([:negated(query)]) }

  // There's an even number of "not"s, so they cancel out.
  diagram = venn.split([[1, 2], [2, 3]], number => number)
  if diagram.items_matching(query) != [1, 2] or diagram.count_matching(query) != 2 {
    panic("the deep query's answer is wrong")
  }

  // Taking turns between "and" and "or" uses the most stack, since no two levels can be merged.
  query = :in_list(0)
  for _ in 0..depth / 2 { query = :all_of([:any_of([query])]) }
  if diagram.items_matching(query) != [1, 2] or diagram.count_matching(query) != 2 {
    panic("the alternating query's answer is wrong")
  }

  plan = diagram.plan(PlanRequest { candidates: [1], who_matters: query, aim: :in_my_order })
  if plan.let_go != [3] { panic("the plan for the alternating query is wrong") }
}

fn main() {
  measure(9, 1_000_000, 3_000_000)
  measure(300, 10_000, 30_000)  // Everyone has a region of their own, in about 85 lists.
  measure(20_000, 50, 500_000)
  measure(60, 10_000, 200_000)
  for least in [2, 10, 19] { plan_twenty_contested(least) }
  ask_deep_query(10_000)
}
