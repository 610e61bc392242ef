// Choices of lists that are small enough to check by hand: the new numbers, the keys' order and
// items, and refusals.
import venn { Kept, ListChosenTwice, NoSuchList, Plan, PlanRequest, Retired, Share, Venn }
import ./helpers { demo_lists, of_words }

fn regions(diagram: Venn<Text, Text>) -> Text {
  diagram.regions.map(region => "{region.keys.join(" ")} on {region.lists}").join("; ")
}

test "the chosen lists are numbered as they're named, and other keys are left out" {
  full = demo_lists()
  few = full.select([6, 7, 8, 3])
  expect few.list_count == 4 and few.key_count() == 7
  expect regions(few)
    == "cy on [3]; dee on [1, 3]; hal on [0]; ida on [0, 1]; jo on [0, 2]; kit on [1]; lee on [2]"
  expect few.lists_of("ann").is_empty() and few.item("ann") is none
  expect few.items_matching(:negated(:in_list(0))) == ["cy", "dee", "kit", "lee"]
  expect full.list_count == 9 and full.key_count() == 12 and full.lists_of("ann") == [0, 4, 5]
}

test "a key keeps its place and its item, even from a list that wasn't chosen" {
  few = of_words(["a B", "c d", "d b"]).select([2, 1])
  expect regions(few) == "b on [0]; c on [1]; d on [0, 1]"
  expect few.item("b") == "B" and few.overlap(0, 1) == 1
}

test "lists can be chosen again, by their new numbers" {
  few = of_words(["a B", "c d", "d b"]).select([2, 1])
  again = few.select([1, 0])
  expect regions(again) == "b on [1]; c on [0]; d on [0, 1]"
  expect again.item("b") == "B"
  for diagram in [few, again] {
    expect outcome(diagram, [2])
      == "missing: there is no list 2; lists count from 0 and the number of them is 2"
  }
}

test "regions that differ only in lists that weren't chosen become one, with its keys in order" {
  expect regions(of_words(["a b c d", "b d", "c"]).select([0, 2])) == "a b d on [0]; c on [0, 1]"
}

test "a plan is made in the new numbers" {
  few = of_words(["a", "a b", "c", "b"]).select([1, 0, 3])
  expect few.plan(PlanRequest { candidates: [0, 1, 2], aim: :in_my_order }) == Plan<Text, Text> {
    retired: [
      Retired {
        list: 0,
        remaining: [Share { list: 1, count: 1 }, Share { list: 2, count: 1 }],
        let_go: 0,
      },
    ],
    kept: [Kept { list: 1, keys: ["a"] }, Kept { list: 2, keys: ["b"] }],
    let_go: [],
  }
}

test "choosing every list in order changes no answer" {
  full = demo_lists()
  same = full.select([0, 1, 2, 3, 4, 5, 6, 7, 8])
  expect same.list_count == 9 and regions(same) == regions(full)
  expect same.items_matching(:all_of([])) == full.items_matching(:all_of([]))
  expect same.overlaps() == full.overlaps() and same.containments() == full.containments()
  expect same.redundant_lists() == full.redundant_lists()
  expect same.keys_in_at_least(2) == full.keys_in_at_least(2)

  request = PlanRequest { candidates: [0, 1, 2, 3, 4], references: [8], aim: :as_many_as_possible }
  expect same.plan(request) == full.plan(request)
}

test "choosing no lists, or an empty one, gives no keys" {
  nothing = demo_lists().select([])
  expect nothing.list_count == 0 and nothing.key_count() == 0 and nothing.regions.is_empty()

  empty = of_words(["a", ""]).select([1])
  expect empty.list_count == 1 and empty.key_count() == 0 and empty.regions.is_empty()
}

fn outcome(diagram: Venn<Text, Text>, chosen: [Size]) -> Text {
  _ = diagram.select(chosen) catch e {
    return match e {
      NoSuchList(missing) => "missing: {missing}"
      ListChosenTwice(twice) => "twice: {twice}"
    }
  }

  "chosen"
}

test "the first list that's named a second time is refused" {
  expect demo_lists().select([3, 5, 5, 3]) fails ListChosenTwice { list: 5 }
  expect outcome(demo_lists(), [3, 5, 5, 3]) == "twice: list 5 is chosen twice"
}

test "the first list that doesn't exist is refused, ahead of any repeat" {
  expect demo_lists().select([3, 3, 12, 9]) fails NoSuchList { list: 12, list_count: 9 }
}

test "a missing list has the same words in a choice, a query and a plan" {
  full = demo_lists()
  var messages = List<Text>()
  _ = full.select([9]) catch e { messages.push("{e}") }
  _ = full.items_matching(:in_list(9)) catch e { messages.push("{e}") }
  _ = full.plan(PlanRequest { candidates: [9], aim: :in_my_order }) catch e { messages.push("{e}") }
  expect messages
    == List.filled(3, Text("there is no list 9; lists count from 0 and the number of them is 9"))
}
