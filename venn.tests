import sim
import tasks
import ./tests/helpers { of_words }

data Person { email: Text, name: Text }

test "keys are grouped by exactly the lists that have them" {
  venn = of_words(["ann bob cy dee", "cy bob eve", "eve"])
  expect venn.list_count == 3 and venn.key_count() == 5
  expect venn.regions == [
    Region { lists: [0], keys: ["ann", "dee"] },
    Region { lists: [0, 1], keys: ["bob", "cy"] },
    Region { lists: [1, 2], keys: ["eve"] },
  ]

  expect venn.lists_of("eve") == [1, 2]
  expect venn.lists_of("zed").is_empty()
}

test "a repeat within a list isn't another membership" {
  expect of_words(["ann ann bob ann", "bob bob"]).regions == of_words(["ann bob", "bob"]).regions
}

test "there are no regions without keys" {
  expect of_words([]).regions.is_empty()
  expect of_words(["", ""]).regions.is_empty()
  expect of_words(["", "ann", ""]).regions == [Region { lists: [1], keys: ["ann"] }]
}

test "the first item with a key stands for it" {
  first = Person { email: "Ann@example.org", name: "Ann" }
  second = Person { email: "ann@example.org", name: "Ann Lee" }
  venn = split([[], [first, second], [second]], person => person.email.lower_ascii())
  expect venn.item("ann@example.org") == first
  expect venn.item("Ann@example.org") is none
  expect venn.lists_of("ann@example.org") == [1, 2]
}

test "a key can be looked up by a piece of a longer text" {
  venn = of_words(["ann bob", "bob"])
  line = " bob\n"
  expect venn.lists_of(line.trim()) == [0, 1] and venn.item(line.trim()) == "bob"
}

data NotANumber { word: Text }

test "the key function's failure is passed on" {
  lists: List<List<Text>> = [["1"], ["2", "two", "three"]]
  expect split(lists, word => word.to_int() else fail NotANumber { word }) fails NotANumber {
    word: "two",
  }
}

test "the key function is called once for each item, in order" {
  var asked = List<Int>()
  _ = split([[1, 1, 2], [2, 3]], number => {
    asked.push(number)
    number
  })

  expect asked == [1, 1, 2, 2, 3]
}

test "lists past the 64th are told apart" {
  venn = split(List.filled_by(200, list => List.filled_by(2, at => list + at)), number => number)
  expect venn.regions.size == 201
  expect venn.lists_of(64) == [63, 64] and venn.lists_of(128) == [127, 128]
}

test "overlaps count keys, and not items" {
  venn = of_words(["ann ann bob cy", "bob bob cy dee", "dee", ""])
  expect venn.distinct_count(0) == 3 and venn.distinct_count(3) == 0
  expect venn.overlap(0, 1) == 2 and venn.overlap(1, 0) == 2 and venn.overlap(0, 2) == 0
  expect venn.overlaps_with(1) == [2, 3, 1, 0]
  expect venn.overlaps()
    == [Overlap { first: 0, second: 1, count: 2 }, Overlap { first: 1, second: 2, count: 1 }]
}

test "a list is within another that has all of its keys" {
  venn = of_words(["ann bob", "bob bob bob", "bob cy"])
  expect venn.is_within(1, 0) and not venn.is_within(0, 1) and venn.is_within(0, 0)
  expect venn.containments()
    == [Containment { inner: 1, outer: 0 }, Containment { inner: 1, outer: 2 }]
}

test "a list can be redundant without being within any one other" {
  venn = of_words(["ann bob", "bob cy", "cy dee"])
  expect venn.redundant_lists() == [1] and venn.containments().is_empty()
}

test "a list isn't made redundant by its own repeats" {
  expect not of_words(["ann ann"]).is_redundant(0)
}

test "lists with the same keys are within each other, and are both redundant" {
  venn = of_words(["ann bob", "bob ann ann"])
  expect venn.redundant_lists() == [0, 1]
  expect venn.containments()
    == [Containment { inner: 0, outer: 1 }, Containment { inner: 1, outer: 0 }]
}

test "an empty list is redundant, and is within every other" {
  venn = of_words(["ann", "", "bob"])
  expect venn.redundant_lists() == [1] and of_words([""]).is_redundant(0)
  expect venn.containments()
    == [Containment { inner: 1, outer: 0 }, Containment { inner: 1, outer: 2 }]
}

test "keys are found by how many lists they're in" {
  venn = of_words(["ann ann ann bob cy", "cy bob dee", "cy"])
  expect venn.keys_in_at_least(each(-1, 0, 1)) == ["ann", "bob", "cy", "dee"]
  expect venn.keys_in_at_least(2) == ["bob", "cy"]
  expect venn.keys_in_at_least(3) == ["cy"]
  expect venn.keys_in_at_least(4).is_empty()
}

test "a query combines and, or and not" {
  venn = of_words(["ann bob cy", "dee bob", "cy eve"])
  query: Query = :all_of([:any_of([:in_list(0), :in_list(1)]), :negated(:in_list(2))])
  expect venn.items_matching(query) == ["ann", "bob", "dee"] and venn.count_matching(query) == 3
  expect venn.items_matching(:negated(:in_list(0))) == ["dee", "eve"]
  expect venn.count_matching(:all_of([])) == 5 and venn.count_matching(:any_of([])) == 0
}

test "a query that names an unknown list is refused, wherever that is" {
  venn = of_words([each("ann", ""), ""])
  query: Query = each(:negated(:in_list(2)), :any_of([:in_list(0), :in_list(2)]))
  expect venn.items_matching(query) fails NoSuchList { list: 2, list_count: 2 }
  expect venn.count_matching(query) fails NoSuchList { list: 2, list_count: 2 }
}

test "a refused query says which list it named, and how many there are" {
  _ = of_words(["ann", "bob"]).count_matching(:in_list(7)) catch e {
    expect "{e}" == "there is no list 7; lists count from 0 and the number of them is 2"
    return
  }

  panic("the query wasn't refused")
}

// Each place where one of a Venn's calls takes a list's position.
type Place =
  | distinct_count
  | overlap_first
  | overlap_second
  | overlaps_with
  | is_within_inner
  | is_within_outer
  | is_redundant

// Makes the call with `list` in that place, and 0 in any other.
fn panics_at(venn: Venn<Text, Text>, place: Place, list: Size) -> Bool {
  tasks.isolated(() => match place {
    :distinct_count => _ = venn.distinct_count(list)
    :overlap_first => _ = venn.overlap(list, 0)
    :overlap_second => _ = venn.overlap(0, list)
    :overlaps_with => _ = venn.overlaps_with(list)
    :is_within_inner => _ = venn.is_within(list, 0)
    :is_within_outer => _ = venn.is_within(0, list)
    :is_redundant => _ = venn.is_redundant(list)
  }) catch stop {
    return stop.reason is :panic
  }

  false
}

test "a call panics exactly when it's given a position that doesn't exist" {
  sim.allow_panics(1)
  venn = of_words([each("ann bob", ""), "bob"])
  list = each(0, 1, 2, 3, 1 << 40)
  expect panics_at(venn, each(Place.all), list) == (list >= 2)
}
