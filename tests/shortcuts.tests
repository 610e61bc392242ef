// A question about small lists takes a shortcut if the rest of the diagram is far larger, which it
// never is in model.tests. So these check the answers by hand on diagrams that have a large rest.
import random
import venn { ListChosenTwice, NoSuchList, Plan, PlanRequest, Query, TooManyContested }
import ./queries { draw_query }
import ./helpers { kept, letters, retired, up_to, with_rest }

// The tag tells apart items that have the same id.
data Item { id: Int, tag: Int }

// These lists' sizes are on both sides of where the shortcuts stop. The questions name only them.
const sizes = [0, 2, 4, 8, 16, 500, 2_000]

// Each of the other lists has two ids, so that there are many regions, and some have several keys.
fn draw_lists(edit rng: random.Rng) -> List<List<Item>> {
  var lists = List<List<Item>>()
  for size in sizes {
    lists.push(List.filled_by(size, _ => Item {
      id: rng.below(12 + size / 2),
      tag: rng.below(999),
    }))
  }

  rng.shuffle(edit lists)
  lists + List.filled_by(1_200, at => List.filled_by(2, tag => Item { id: 2 * at + tag, tag }))
}

// The first item with each id, in the order in which they appear.
fn firsts(lists: [List<Item>]) -> List<Item> {
  var found = Map<Int, Item>()
  for list in lists {
    for item in list { _ = found.get_or_insert(item.id, item) }
  }

  found.values()
}

fn matches(ids: [Set<Int>], query: Query, id: Int) -> Bool {
  match query {
    :in_list(list) => ids[list].has(id)
    :all_of(parts) => parts.all(part => matches(ids, part, id))
    :any_of(parts) => parts.any(part => matches(ids, part, id))
    :negated(part) => not matches(ids, part, id)
  }
}

test "a query gives the same items in the same order when the rest is large" {
  var rng = random.new(each(0..20))
  lists = draw_lists(edit rng)
  diagram = venn.split(lists, item => item.id)
  ids = lists[..sizes.size].map(list => Set.of(list.map(item => item.id)))
  everyone = firsts(lists)
  for _ in 0..200 {
    query = draw_query(edit rng, sizes.size, min_parts: 0, depth: 1 + rng.below(4))
    expected = everyone.filter(item => matches(ids, query, item.id))
    expect diagram.items_matching(query) == expected
    expect diagram.count_matching(query) == expected.size
  }
}

test "a query gives the same answer on either side of the length that counts as short" {
  parts = List.filled(each(990..1_010), Query.in_list(3))
  expect letters(1_000).items_matching(:any_of(parts)) == ["e"]
}

test "a choice gives the same diagram when the rest is large" {
  var rng = random.new(each(0..20))
  lists = draw_lists(edit rng)
  diagram = venn.split(lists, item => item.id)
  ids = lists.map(list => Set.of(list.map(item => item.id)))
  everyone = firsts(lists)
  for _ in 0..50 {
    var order = List.filled_by(sizes.size + 5, list => Size(list))
    rng.shuffle(edit order)
    chosen = order[..rng.below(7)]
    places = List.filled_by(chosen.size, place => Size(place))
    items = everyone.filter(item => chosen.any(list => ids[list].has(item.id)))
    regions =
      items.map(item => item.id).group_by(id => places.filter(place => ids[chosen[place]].has(id)))

    few = diagram.select(chosen)
    expect few.list_count == chosen.size and few.items_matching(:all_of([])) == items
    expect few.regions.map(region => (region.lists, region.keys)) == regions.into_list()
  }
}

test "items come in the order of all the lists, and not of those that are named" {
  diagram = letters(each(0, 1_000))
  expect diagram.items_matching(:all_of([:in_list(1), :negated(:in_list(3))])).join(" ")
    == "d B a c"
  expect diagram.items_matching(:any_of([:in_list(3), :in_list(2), :in_list(1)])).join(" ")
    == "d B a c e"
}

test "an \"or\" with a \"not\" isn't confined to the lists that it names" {
  query: Query = :any_of([:in_list(3), :negated(:in_list(2))])
  expect letters(0).items_matching(query).join(" ") == "B c e"
  expect letters(1_000).count_matching(query) == 1_003
}

test "an empty list doesn't hide one that doesn't exist" {
  query: Query = :all_of([:in_list(4), :in_list(9)])
  expect letters(0).items_matching(query) fails NoSuchList { list: 9, list_count: 5 }
  expect letters(0).count_matching(query) fails NoSuchList { list: 9, list_count: 5 }
  expect "{NoSuchList { list: 9, list_count: 5 }}"
    == "there is no list 9; lists count from 0 and the number of them is 5"
}

test "chosen lists keep the order and the items of all the lists" {
  few = letters(each(0, 1_000)).select([3, 1])
  expect few.regions.map(region => "{region.keys.join(" ")} on {region.lists}").join("; ")
    == "d b a c on [1]; e on [0, 1]"
  expect few.item("b") == "B"
}

test "a choice of a few among many lists is refused for a missing list, or else for a repeat" {
  expect letters(1_000).select([3, 1, 1, 3]) fails ListChosenTwice { list: 1 }
  expect letters(1_000).select([3, 3, 2_000]) fails NoSuchList { list: 2_000, list_count: 1_005 }
}

test "a list that's both asked for and ruled out adds nobody" {
  query: Query = :all_of([:any_of([:in_list(3), :in_list(0)]), :negated(:in_list(0))])
  expect letters(each(0, 1_000)).items_matching(query) == ["e"]
}

test "a \"not\" of an \"or\" rules out each of its parts" {
  query: Query = :negated(:any_of([:negated(:in_list(1)), :in_list(2)]))
  expect letters(each(0, 1_000)).items_matching(query) == ["B", "c", "e"]
}

test "nobody is both on a list and off it, and everyone is one or the other" {
  rest = each(0, 1_000)
  diagram = letters(rest)
  parts: List<Query> = [:in_list(2), :negated(:in_list(2))]
  expect diagram.items_matching(:all_of(parts)).is_empty()
  expect diagram.count_matching(:any_of(parts)) == 5 + rest
}

test "beside a small list, an empty \"or\" matches nobody and an empty \"and\" changes nothing" {
  diagram = letters(each(0, 1_000))
  expect diagram.items_matching(:all_of([:in_list(3), :any_of([])])).is_empty()
  expect diagram.items_matching(:all_of([:in_list(3), :all_of([])])) == ["e"]
}

test "the reports on chosen lists use the new numbers" {
  few = letters(each(0, 1_000)).select([3, 2, 1])
  expect few.redundant_lists() == [0, 1] and few.keys_in_at_least(2) == ["d", "a", "e"]
}

test "a plan on chosen lists can let go of an item from a list that wasn't chosen" {
  few = letters(each(0, 1_000)).select([3, 2, 1])
  plan = few.plan(PlanRequest { candidates: [2, 1], who_matters: :in_list(1), aim: :in_my_order })
  expect plan == Plan<Text, Text> {
    retired: [retired(2, [(0, 1), (1, 2)], let_go: 2)],
    kept: [kept(1, "d a")],
    let_go: ["B", "c"],
  }
}

test "a reference that's named twice counts once, and an empty list is retired" {
  request = PlanRequest { candidates: [4, 2, 0], references: [1, 1], aim: :as_many_as_possible }
  expect letters(each(0, 1_000)).plan(request) == Plan<Text, Text> {
    retired: [retired(2, [(0, 2)]), retired(4, [])],
    kept: [kept(0, "d b a c")],
    let_go: [],
  }
}

test "choosing twenty of 21 contested lists brings a plan within the limit" {
  diagram = with_rest(List.filled(21, "a"), each(0, 1_000))
  request = PlanRequest { candidates: up_to(21), aim: :as_many_as_possible }
  expect diagram.plan(request) fails TooManyContested { count: 21 }

  plan = diagram.select(up_to(21)[1..]).plan(PlanRequest { ..request, candidates: up_to(20) })
  expect plan == Plan<Text, Text> {
    retired: up_to(19).map(list => retired(list, [(19, 1)])),
    kept: [kept(19, "a")],
    let_go: [],
  }
}
