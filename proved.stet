// What must never go wrong for a user, stated on their own lists and on what the package returns.
// This file is only here for its proofs, and users can't import it.
import ./venn {
  CandidateIsReference, ListChosenTwice, NoSuchList, PlanRequest, Query, TooManyContested, Venn,
  distinct, is_first, joined,
}

pub data Person { email: Text, name: Text }

// Each rule holds whatever this table has, so it can stand for any way of giving people keys.
pub type Aliases = Map<Person, Text>

// Several different people may have one key, through an alias or through how an address is spelled.
pub fn Person.key(self, aliases: Aliases) -> Text { aliases.get(self) else @email.lower_ascii() }

// Whether anyone on the list has this key.
pub spec fn is_on(list: [Person], aliases: Aliases, key: Text) -> Bool {
  any person in list { person.key(aliases) == key }
}

// The different keys of these people, in the order in which they first appear.
pub spec fn keys_of(people: [Person], aliases: Aliases) -> [Text] {
  distinct(people.map(person => person.key(aliases)))
}

pub fn split(lists: [List<Person>], aliases: Aliases) -> Venn<Text, Person> {
  claim never panics
  claim terminates
  claim result.source == lists.map(list => list.map(person => person.key(aliases)))
  claim result.all_keys() == distinct(joined(result.source))
  claim every key: Text {
    if result.item(key) is some(person) { person.key(aliases) == key }
  }

  claim every key: Text {
    if result.item(key) is some(person) {
      is_first(person, key, joined(lists), joined(result.source))
    }
  }

  venn.split(lists, person => person.key(aliases))
}

// Every key is in exactly one region, once, and it names exactly the lists that have it.
pub proof fn one_region_each(lists: [List<Person>], aliases: Aliases, key: Text) {
  spec regions = split(lists, aliases).regions

  claim regions.count(region => region.keys.has(key))
    == Int(lists.any(list => is_on(list, aliases, key)))
  claim every region in regions { region.keys.all_distinct(each => each) }
  claim every region in regions {
    if region.keys.has(key) {
      every at, list in lists { region.lists.has(at) == is_on(list, aliases, key) }
    }
  }

  on_source(lists, aliases, key)
  venn.one_region_for(split(lists, aliases), key)
}

// The regions that involve a list add up to its distinct count, where a key counts once however
// many people have it.
pub proof fn regions_add_up(lists: [List<Person>], aliases: Aliases, list: Size) {
  require list < lists.size

  spec diagram = split(lists, aliases)

  claim diagram.distinct_count(list) == keys_of(lists[list], aliases).size
  claim diagram.regions.sum(region => if region.lists.has(list) { region.keys.size } else { 0 })
    == keys_of(lists[list], aliases).size

  venn.regions_add_up(diagram, list)
}

// A key's memberships only depend on which lists have it, and not on how many people there do.
pub proof fn repeats_do_not_count(
  lists: [List<Person>],
  repeated: [List<Person>],
  aliases: Aliases,
  key: Text,
) {
  require repeated.size == lists.size
  require every at, list in lists {
    is_on(repeated[at], aliases, key) == is_on(list, aliases, key)
  }

  claim split(repeated, aliases).lists_of(key) == split(lists, aliases).lists_of(key)

  on_source(lists, aliases, key)
  on_source(repeated, aliases, key)
  same_lists(split(repeated, aliases).source, split(lists, aliases).source, key)
}

// Dropping a redundant list loses nobody, and dropping any other list loses somebody.
pub proof fn dropping_a_list(lists: [List<Person>], aliases: Aliases, dropped: Size) {
  require dropped < lists.size

  claim split(lists, aliases).is_redundant(dropped) == every person in lists[dropped] {
    any at, list in lists { at != dropped and is_on(list, aliases, person.key(aliases)) }
  }

  spec source = split(lists, aliases).source
  prove source[dropped] == lists[dropped].map(person => person.key(aliases))
  prove every person in lists[dropped] {
    every at, list in lists {
      source[at].has(person.key(aliases)) == is_on(list, aliases, person.key(aliases))
    }
  } by {
    on_source(lists, aliases, person.key(aliases))
  }
}

// An overlap is how many of one list's keys are on the other.
pub proof fn overlap_by_hand(lists: [List<Person>], aliases: Aliases, first: Size, second: Size) {
  require first < lists.size, second < lists.size

  spec diagram = split(lists, aliases)

  claim diagram.overlap(first, second)
    == keys_of(lists[first], aliases).count(key => is_on(lists[second], aliases, key))

  venn.shared_by_hand(diagram, first, second)
  prove every key in keys_of(lists[first], aliases) {
    diagram.source[second].has(key) == is_on(lists[second], aliases, key)
  } by {
    on_source(lists, aliases, key)
  }

  // Without this, the proof needs a long search.
  spec others = diagram.source[second]
  spec people = lists[second]
  count_same(
    keys_of(lists[first], aliases),
    key => others.has(key),
    key => is_on(people, aliases, key),
  )
}

// A list is within another exactly when everyone on it has a key that's on the other.
pub proof fn containment_by_hand(
  lists: [List<Person>],
  aliases: Aliases,
  inner: Size,
  outer: Size,
) {
  require inner < lists.size, outer < lists.size

  spec diagram = split(lists, aliases)

  claim diagram.is_within(inner, outer)
    == every person in lists[inner] { is_on(lists[outer], aliases, person.key(aliases)) }

  prove diagram.source[outer] == lists[outer].map(person => person.key(aliases))
}

// A key's lists are counted once each, however many people on them have it.
pub proof fn at_least_by_hand(lists: [List<Person>], aliases: Aliases, count: Int, key: Text) {
  spec on = lists.count(list => is_on(list, aliases, key))

  claim split(lists, aliases).keys_in_at_least(count).has(key) == (on > 0 and on >= count)

  on_source(lists, aliases, key)
  prove split(lists, aliases).source.count(keys => keys.has(key)) == on
}

// A key's item is the first person who has that key, and there's one whenever anybody has it.
pub proof fn first_person_stands(lists: [List<Person>], aliases: Aliases, key: Text) {
  spec everyone = joined(lists)
  spec item = split(lists, aliases).item(key)

  claim if everyone.find_where(person => person.key(aliases) == key) is some(at) {
    item == everyone[at]
  } else {
    item is none
  }

  joined_keys(lists, aliases)
}

// A search gives one person for each key that matches, in order of appearance, and as many as it
// counts.
pub proof fn search_by_hand(lists: [List<Person>], aliases: Aliases, query: Query) {
  require query.fits(lists.size)

  spec diagram = split(lists, aliases)
  spec people = diagram.items_matching(query)

  claim people.map(person => person.key(aliases)) == keys_of(joined(lists), aliases).filter(
    key => query.holds(
      venn.lists_with(lists.map(list => list.map(person => person.key(aliases))), key)
    )
  )
  claim every person in people { diagram.item(person.key(aliases)) == person }
  claim diagram.count_matching(query) == people.size

  joined_keys(lists, aliases)
  prove people.map(person => person.key(aliases)) == diagram.keys_matching(query)
  prove every at, person in people { diagram.item(diagram.keys_matching(query)[at]) == person }
}

// Whatever else is asked for, nobody is returned whose key is on a list that's ruled out, and no
// key is returned twice.
pub proof fn opting_out_is_honored(
  lists: [List<Person>],
  aliases: Aliases,
  wanted: Query,
  opted_out: Size,
) {
  require opted_out < lists.size

  spec diagram = split(lists, aliases)

  claim if diagram.items_matching(:all_of([wanted, :negated(:in_list(opted_out))])) returns people {
    people.all_distinct(person => person.key(aliases))
      and every person in people { not is_on(lists[opted_out], aliases, person.key(aliases)) }
  }

  spec query: Query = :all_of([wanted, :negated(:in_list(opted_out))])
  prove if diagram.items_matching(query) returns people {
    people.map(person => person.key(aliases)) == diagram.keys_matching(query)
  }

  prove every key in diagram.keys_matching(query) { not is_on(lists[opted_out], aliases, key) } by {
    prove Query.negated(:in_list(opted_out)).holds(venn.lists_with(diagram.source, key))
    on_source(lists, aliases, key)
  }
}

// Asking who's on none of the lists that would be kept gives everyone that dropping the others
// would lose, and nobody else.
pub proof fn dropping_several(
  lists: [List<Person>],
  aliases: Aliases,
  kept: List<Size>,
  query: Query,
  key: Text,
) {
  require every list in kept { list < lists.size }
  require query is :negated(:any_of(parts)) and parts == kept.map(list => Query.in_list(list))

  spec diagram = split(lists, aliases)

  claim diagram.items_matching(query) returns lost
    and is_on(lost, aliases, key)
      == (lists.any(list => is_on(list, aliases, key))
        and not kept.any(list => is_on(lists[list], aliases, key)))

  on_source(lists, aliases, key)
  none_of_lists(query, kept, lists.size, venn.lists_with(diagram.source, key))
  prove every list in kept {
    venn.lists_with(diagram.source, key).has(list) == is_on(lists[list], aliases, key)
  }

  // Without this, the proof needs a long search.
  prove diagram.all_keys().has(key) == lists.any(list => is_on(list, aliases, key))
  found_by_search(lists, aliases, query, key)
}

// Whether this key is on a list that's neither a reference nor retired.
pub spec fn is_reached(
  lists: [List<Person>],
  aliases: Aliases,
  request: PlanRequest,
  retired: [Int],
  key: Text,
) -> Bool {
  any at, list in lists {
    is_on(list, aliases, key) and not (request.references + retired).has(at)
  }
}

// Whether retiring these lists would stop mail from reaching somebody who matters and gets it now.
pub spec fn loses_somebody(
  lists: [List<Person>],
  aliases: Aliases,
  request: PlanRequest,
  retired: [Int],
) -> Bool {
  source = lists.map(list => list.map(person => person.key(aliases)))
  any key in keys_of(joined(lists), aliases) {
    request.who_matters.holds(venn.lists_with(source, key))
      and is_reached(lists, aliases, request, [], key)
      and not is_reached(lists, aliases, request, retired, key)
  }
}

// A plan retires only candidates and loses nobody who matters, and retiring any candidate that it
// keeps as well would lose somebody.
pub proof fn plans_lose_nobody(lists: [List<Person>], aliases: Aliases, request: PlanRequest) {
  spec diagram = split(lists, aliases)

  claim if diagram.plan(request) returns plan {
    (every retired in plan.retired { request.candidates.has(retired.list) })
      and not loses_somebody(lists, aliases, request, plan.retired_lists())
      and every kept in plan.kept {
        loses_somebody(lists, aliases, request, plan.retired_lists() + [kept.list])
      }
  }

  if diagram.plan(request) returns plan {
    // The plan is safe in the package's terms, and so in the caller's.
    safe_by_hand(lists, aliases, request, plan.retired_lists())
    prove every kept in plan.kept {
      loses_somebody(lists, aliases, request, plan.retired_lists() + [kept.list])
    } by {
      venn.kept_is_needed(diagram, request, plan.retired_lists(), kept.list)
      safe_by_hand(lists, aliases, request, plan.retired_lists() + [kept.list])
    }
  }
}

// With the second aim, retiring more candidates than the plan does always loses somebody.
pub proof fn no_plan_retires_more(
  lists: [List<Person>],
  aliases: Aliases,
  request: PlanRequest,
  other: List<Size>,
) {
  require request.aim == :as_many_as_possible
  require other.all_distinct(list => list), every list in other { request.candidates.has(list) }

  spec diagram = split(lists, aliases)

  claim if diagram.plan(request) returns plan {
    other.size <= plan.retired.size or loses_somebody(lists, aliases, request, other)
  }

  if diagram.plan(request) returns plan {
    safe_by_hand(lists, aliases, request, other)
    venn.most_are_retired(diagram, request, plan.retired_lists(), other)
  }
}

// A retired list's counts add up to its number of different keys.
pub proof fn retired_counts_add_up(lists: [List<Person>], aliases: Aliases, request: PlanRequest) {
  claim if split(lists, aliases).plan(request) returns plan {
    every retired in plan.retired {
      retired.list < lists.size
        and retired.remaining.sum(share => share.count) + retired.let_go
          == keys_of(lists[retired.list], aliases).size
    }
  }
}

// A key is on a list of the new diagram exactly when it's on the list that was chosen for that
// place.
pub proof fn chosen_by_hand(lists: [List<Person>], aliases: Aliases, chosen: [Size], key: Text) {
  claim if split(lists, aliases).select(chosen) returns few {
    few.list_count == chosen.size and every place, list in chosen {
      few.lists_of(key).has(place) == is_on(lists[list], aliases, key)
    }
  }

  on_source(lists, aliases, key)
}

// Choosing again goes by the new numbers.
pub proof fn chosen_again(
  lists: [List<Person>],
  aliases: Aliases,
  first: [Size],
  second: [Size],
  key: Text,
) {
  claim if split(lists, aliases).select(first) returns few and few.select(second) returns fewer {
    every place, list in second {
      fewer.lists_of(key).has(place) == is_on(lists[first[list]], aliases, key)
    }
  }

  on_source(lists, aliases, key)
}

// Nobody on a chosen list is lost or gets another's record, and nobody else is let in.
pub proof fn chosen_people_stay(
  lists: [List<Person>],
  aliases: Aliases,
  chosen: [Size],
  key: Text,
) {
  spec diagram = split(lists, aliases)

  claim if diagram.select(chosen) returns few {
    if chosen.any(list => is_on(lists[list], aliases, key)) {
      few.item(key) is some(person) and diagram.item(key) == person and person.key(aliases) == key
    } else {
      few.item(key) is none
    }
  }

  on_source(lists, aliases, key)
}

// Any question may be asked about any lists that exist. A call's own `never panics` takes its
// `require` as given, so only this would notice a `require` that asked for more.
pub fn ask_everything(
  lists: [List<Person>],
  aliases: Aliases,
  first: Size,
  second: Size,
  key: Text,
  count: Int,
) {
  require first < lists.size, second < lists.size

  claim never panics

  diagram = split(lists, aliases)
  _ = diagram.key_count()
  _ = diagram.lists_of(key)
  _ = diagram.item(key)
  _ = diagram.distinct_count(first)
  _ = diagram.overlap(first, second)
  _ = diagram.overlaps_with(first)
  _ = diagram.overlaps()
  _ = diagram.is_within(first, second)
  _ = diagram.containments()
  _ = diagram.is_redundant(first)
  _ = diagram.redundant_lists()
  _ = diagram.keys_in_at_least(count)
  for region in diagram.regions { _ = region.involves(first) }
}

// The same goes for any query, as long as it fits on the stack.
pub fn ask_any_query(lists: [List<Person>], aliases: Aliases, query: Query) fails NoSuchList {
  claim never panics except ["deep recursion"]
  claim succeeds == query.fits(lists.size)

  diagram = split(lists, aliases)
  _ = diagram.items_matching(query)
  _ = diagram.count_matching(query)
}

// And for any plan. In my order, one is always given for a request that makes sense.
pub fn ask_any_plan(lists: [List<Person>], aliases: Aliases, request: PlanRequest)
    fails NoSuchList | CandidateIsReference | TooManyContested {
  claim never panics except ["deep recursion"]
  claim if request.aim == :in_my_order {
    succeeds == (request.fits(lists.size) and not request.has_overlap())
  }

  _ = split(lists, aliases).plan(request)
}

// And for any choice of lists, which is only refused for a missing list or a repeat.
pub fn ask_any_choice(lists: [List<Person>], aliases: Aliases, chosen: [Size])
    fails NoSuchList | ListChosenTwice {
  claim never panics
  claim succeeds == (chosen.all(list => list < lists.size) and chosen.all_distinct(list => list))

  _ = split(lists, aliases).select(chosen)
}

pub data Row { number: Int?, name: Text }
pub data NoNumber { name: Text }

pub fn Row.key(self) -> Int fails NoNumber { @number else fail NoNumber { name: @name } }

// With a key function that can fail, no row is ever left out silently, and good lists are never
// refused.
pub fn split_rows(lists: [List<Row>]) -> Venn<Int, Row> fails NoNumber {
  claim never panics
  claim succeeds == every rows in lists {
    every row in rows { row.number is not none }
  }

  claim if succeeds {
    result.source == lists.map(rows => rows.map(row => row.number else 0))
  }

  venn.split(lists, row => row.key())
}

// The package's claims are about the lists of keys, which have what the lists of people do.
proof fn on_source(lists: [List<Person>], aliases: Aliases, key: Text) {
  spec source = split(lists, aliases).source

  claim source.size == lists.size
  claim every at, list in lists { source[at].has(key) == is_on(list, aliases, key) }

  prove every at, list in lists { source[at].has(key) == is_on(list, aliases, key) } by {
    prove source[at] == list.map(person => person.key(aliases))
  }
}

proof fn safe_by_hand(
  lists: [List<Person>],
  aliases: Aliases,
  request: PlanRequest,
  retired: [Int],
) {
  spec diagram = split(lists, aliases)

  claim diagram.is_safe(request, retired) == not loses_somebody(lists, aliases, request, retired)

  joined_keys(lists, aliases)
  prove every key in diagram.all_keys() {
    (diagram.live_lists(request, retired, key).size > 0)
        == is_reached(lists, aliases, request, retired, key)
      and (diagram.live_lists(request, [], key).size > 0)
        == is_reached(lists, aliases, request, [], key)
  } by {
    reached_by_hand(lists, aliases, request, retired, key)
  }
}

proof fn reached_by_hand(
  lists: [List<Person>],
  aliases: Aliases,
  request: PlanRequest,
  retired: [Int],
  key: Text,
) {
  spec live = split(lists, aliases).live_lists(request, retired, key)

  claim (live.size > 0) == is_reached(lists, aliases, request, retired, key)

  on_source(lists, aliases, key)
  prove every at, list in lists {
    live.has(at) == (is_on(list, aliases, key) and not (request.references + retired).has(at))
  }

  prove if live.size > 0 { 0 <= live[0] < lists.size }
}

proof fn none_of_lists(query: Query, named: List<Size>, list_count: Int, on: [Int]) {
  require every list in named { list < list_count }
  require query is :negated(:any_of(parts)) and parts == named.map(list => Query.in_list(list))
  claim query.fits(list_count)
  claim query.holds(on) == not named.any(list => on.has(list))
}

proof fn found_by_search(lists: [List<Person>], aliases: Aliases, query: Query, key: Text) {
  require query.fits(lists.size)

  spec diagram = split(lists, aliases)

  claim diagram.items_matching(query) returns people
    and is_on(people, aliases, key) == diagram.keys_matching(query).has(key)

  prove if diagram.items_matching(query) returns people {
    people.map(person => person.key(aliases)) == diagram.keys_matching(query)
  }
}

proof fn joined_keys(lists: [List<Person>], aliases: Aliases) {
  claim joined(split(lists, aliases).source) == joined(lists).map(person => person.key(aliases))

  joined_map(lists, split(lists, aliases).source, person => person.key(aliases))
}

proof fn joined_map(lists: [List<Person>], source: [List<Text>], key_of: fn(Person) -> Text) {
  require source == lists.map(items => items.map(key_of))
  claim joined(source) == joined(lists).map(key_of)

  if lists.size > 0 {
    joined_map(lists[..lists.size - 1], source[..source.size - 1], key_of)
  }
}

proof fn same_lists(first: [List<Text>], second: [List<Text>], key: Text) {
  require first.size == second.size
  require every at, list in second { first[at].has(key) == list.has(key) }
  claim venn.lists_with(first, key) == venn.lists_with(second, key)

  if first.size > 0 {
    same_lists(first[..first.size - 1], second[..second.size - 1], key)
  }
}
