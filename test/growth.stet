// Checks that a question with a short answer stays quick when there are very many lists.
import random
import venn { PlanRequest, Query }
import ./helpers/timing { time_of }

const list_count = 100_000

// The limit comes from how long `split` took, so that it suits any machine. A call that's in
// proportion to the lists is far under it, and one that tries every pair of them is far over.
fn expect_quick<R: Owned, E>(
  title: Str,
  split_time: Duration,
  work: fn() -> R fails E,
  times: Int = 20,
) fails E {
  // A busy machine can hold up any one try.
  for _ in 0..3 {
    if time_of(work) <= split_time * times { return }
  }

  panic("{title} took over {times} times as long as split, which took {split_time.ms()} ms")
}

// In each of these, a list shares keys with only a few others.
type Shape = apart | twins | chain | scattered

fn lists_of_shape(shape: Shape) -> List<List<Int>> {
  var rng = random.new(1)
  List.filled_by(list_count, list => match shape {
    :apart => [list]
    :twins => [list / 2]
    :chain => [list, list + 1]
    :scattered => List.filled_by(1 + rng.below(4), _ => rng.below(2 * list_count))
  })
}

// Each way to join many lists with just "or" or just "and": with or without a "not" on each, and
// side by side or in nested groups.
fn long_queries() -> List<Query> {
  lists = List.filled_by(list_count, list => Query.in_list(list))
  var queries = List<Query>()
  for parts in [lists, lists.map(part => Query.negated(part))] {
    queries.push(:any_of(parts))
    queries.push(:all_of(parts))
    queries.push(:any_of(parts.chunks(2).map(pair => Query.any_of(pair))))
    queries.push(:all_of(parts.chunks(2).map(pair => Query.all_of(pair))))
    queries.push(:all_of(parts.chunks(2).map(pair => Query.negated(:any_of(pair)))))
  }

  queries
}

// With `is_key_shared`, one more key is in every list, as the address of their moderator might be.
fn check(shape: Shape, is_key_shared: Bool) {
  Console.print("{shape}{if is_key_shared { ", and a key in every list" } else { "" }}")
  lists = lists_of_shape(shape).map(keys => if is_key_shared { [-1] + keys } else { keys })
  split_time = time_of(() => venn.split(lists, number => number))
  diagram = venn.split(lists, number => number)

  // If every pair of lists overlaps, the answer itself is too long.
  if not is_key_shared {
    expect_quick("overlaps", split_time, () => diagram.overlaps())
  }

  expect_quick("containments", split_time, () => diagram.containments())
  expect_quick("redundant_lists", split_time, () => diagram.redundant_lists())
  expect_quick("keys_in_at_least", split_time, () => diagram.keys_in_at_least(2))
  expect_quick("overlaps_with", split_time, () => diagram.overlaps_with(0))
  expect_quick("a question about each list", split_time, () => List.filled_by(list_count, list => {
    (diagram.distinct_count(list), diagram.overlap(list, 0), diagram.is_within(list, 0))
  }))

  // This finds who'd be lost by dropping the first two lists.
  kept = List.filled_by(list_count - 2, at => Query.in_list(at + 2))
  lost: Query = :negated(:any_of(kept))
  expect_quick("who'd be lost", split_time, () => diagram.items_matching(lost))
  for at, query in long_queries() {
    expect_quick("the items of query {at}", split_time, () => diagram.items_matching(query))
    expect_quick("the count of query {at}", split_time, () => diagram.count_matching(query))
  }

  everything = List.filled_by(list_count, list => Size(list))
  for chosen in [everything.reversed(), everything[..3].list()] {
    expect_quick("choosing {chosen.size} lists", split_time, () => diagram.select(chosen), times: 3)
  }

  requests = [
    PlanRequest { candidates: everything, aim: :in_my_order },
    PlanRequest { candidates: everything.reversed(), who_matters: lost, aim: :in_my_order },
    PlanRequest {
      candidates: everything[list_count / 2..],
      references: everything[..list_count / 2],
      aim: :in_my_order,
    },
    // Only the first two lists can be contested over those who'd be lost without them.
    PlanRequest { candidates: everything, who_matters: lost, aim: :as_many_as_possible },
  ]

  for at, request in requests {
    expect_quick("plan {at}", split_time, () => diagram.plan(request))
  }
}

fn main() {
  for shape in Shape.all {
    check(shape, is_key_shared: false)
    check(shape, is_key_shared: true)
  }
}
