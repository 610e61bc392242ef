// Asks a question about each of 20,000 small groups, as a team does to get people to write to.
import venn { Query }

const people = 200_000
const groups = 20_000
const everyone = 0
const opted_out = groups + 1

fn lists() -> List<List<Int>> {
  [List.filled_by(people, number => number)]
    + List.filled_by(groups, at => List.filled_by(20, times => (at + 1) * (times + 1) % people))
    + [List.filled_by(people / 10, tens => 10 * tens)]
}

fn next(group: Size) -> Size { group % groups + 1 }

// Checks what the answers for all the groups add up to, and that they come within the limit.
fn expect_round<E>(title: Str, total: Int, limit: Duration, ask: fn(Size) -> Int fails E) fails E {
  start = Clock.monotonic()
  var sum = 0
  for group in 1..=groups {
    sum += ask(group)
    if Clock.monotonic() - start > limit { panic("{title} took over {limit}, by group {group}") }
  }

  Console.print("{title}: {(Clock.monotonic() - start).ms()} ms")
  if sum != total { panic("{title} adds up to {sum}, and not {total}") }
}

fn both(first: Query, second: Query, is_swapped: Bool) -> List<Query> {
  if is_swapped { [second, first] } else { [first, second] }
}

fn reachable(group: Size, is_swapped: Bool) -> Query {
  :all_of(both(:in_list(group), :negated(:in_list(opted_out)), is_swapped))
}

fn main() {
  diagram = venn.split(lists(), number => number)
  for is_swapped in [false, true] {
    expect_round("the people in a group and not opted out", 292_000, 2s, group => {
      diagram.items_matching(reachable(group, is_swapped)).size
    })

    expect_round("their count", 292_000, 2s, group => {
      diagram.count_matching(reachable(group, is_swapped))
    })

    expect_round("on list 0 and in a group", 399_986, 2s, group => {
      diagram.count_matching(:all_of(both(:in_list(everyone), :in_list(group), is_swapped)))
    })

    expect_round("in a group or the next", 799_917, 2s, group => {
      diagram.count_matching(:any_of(both(:in_list(group), :in_list(next(group)), is_swapped)))
    })

    if diagram.items_matching(reachable(5, is_swapped)) != List.filled_by(10, at => 5 + 10 * at)
        or not diagram.items_matching(reachable(10, is_swapped)).is_empty() {
      panic("group 5 or group 10 has the wrong people")
    }
  }

  expect_round("list 0's overlaps", 399_986, 500ms, group => diagram.overlap(everyone, group))
  expect_round("the other way round", 399_986, 500ms, group => diagram.overlap(group, everyone))
  if diagram.overlap(everyone, groups) != 10 { panic("the last group's overlap is wrong") }

  expect_round("choosing a group and the next", 799_917, 2s, group => {
    diagram.select([group, next(group)]).key_count()
  })

  pair = diagram.select([1, 2])
  if pair.key_count() != 30 or pair.overlap(0, 1) != 10 { panic("the first pair is wrong") }
}
