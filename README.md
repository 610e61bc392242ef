# venn
This Stet package tells you who is in which of many lists. A team with nine mailing lists can use it
to see how the lists overlap, whether any of them adds nobody new, and which can be retired
together.

You give it the lists, and a function that gives each item a *key*, such as a person's address in
lower case. Items with the same key count as the same person. The package sorts the keys into
*regions*, like those of a Venn diagram: a region holds the keys that are on exactly the same lists.
It only makes the regions that have someone in them, and it answers every question from those.

## Splitting lists into regions
Add the package to your project with `stet add PATH/TO/THIS/FOLDER team/venn`. This program then
splits three lists, prints their regions, and asks three questions about them.

```stet
import team/venn

data Person { email: Text }

fn people(emails: [Str]) -> List<Person> { emails.map(email => Person { email }) }

fn main() {
  staff = people(["ann@x.org", "bob@x.org", "cy@x.org", "eve@x.org"])
  on_call = people(["Bob@x.org", "bob@x.org"])
  opted_out = people(["cy@x.org", "dee@x.org"])

  // A list is known by its position, so staff is 0, on_call is 1 and opted_out is 2.
  diagram = venn.split([staff, on_call, opted_out], person => person.email.lower_ascii())
  for region in diagram.regions {
    Console.print("On just {region.lists}: {region.keys.join(" ")}")
  }

  Console.print("Bob is on {diagram.lists_of("bob@x.org")}")
  Console.print("Staff who opted out: {diagram.overlap(0, 2)}")
  Console.print("Lists that add nobody new: {diagram.redundant_lists()}")
}
```
```text
On just [0]: ann@x.org eve@x.org
On just [0, 1]: bob@x.org
On just [0, 2]: cy@x.org
On just [2]: dee@x.org
Bob is on [0, 1]
Staff who opted out: 1
Lists that add nobody new: [1]
```

Everyone is in exactly one region, and Bob counts once although on_call has him twice. Each example
below carries on at the end of this `main`. For a whole program, see demo/main.stet, which reports
on nine mailing lists and shows how to give them names.

`split` returns a `Venn`, which this page calls a *diagram*. These are its fields and calls.

| Call | What it gives |
|-|-|
| `split(lists, key_of)` | The diagram. If `key_of` fails, so does this. |
| `regions` | A `Region { lists, keys }` for each combination of lists that occurs. `region.involves(list)` tests one. |
| `list_count`, `key_count()` | How many lists there are, and how many different keys. |
| `lists_of(key)` | The lists that have a key, which is an empty slice for an unknown key. |
| `item(key)` | The first item that had the key, or none. |
| `distinct_count(list)` | How many different keys a list has. |
| `overlap(a, b)`, `overlaps_with(a)` | How many keys a list shares with one list, or with each. |
| `overlaps()` | An `Overlap { first, second, count }` for each pair that shares a key. |
| `is_within(inner, outer)`, `containments()` | Whether one list has only keys of another, or every such pair. |
| `is_redundant(list)`, `redundant_lists()` | Whether a list has no key of its own, or every such list. |
| `keys_in_at_least(n)` | The keys that are in `n` lists or more. |
| `items_matching(query)`, `count_matching(query)` | One item for each key that matches, or how many there are. |
| `plan(request)` | A `Plan` of the lists that can be retired together. |
| `select(lists)` | A new diagram of just those lists. |

- **To drop several lists, ask for a plan.** Dropping all the redundant ones can lose people, since
  two lists with the same keys are both redundant.
- An empty list is redundant, and is within every list.
- If several items have the same key, the first stands for it, whichever list you ask about.
- Keys and items come in the order in which they first appear in all the lists that were split, even
  in a plan or after a `select`. Regions come in the order of their first keys, and lists and pairs
  of lists in ascending order.
- A query, a plan or a `select` that names a list that doesn't exist fails with `NoSuchList`.
  Passing such a position to another of a `Venn`'s calls panics, as a bad index does.
- `region.involves` just says no to a list that doesn't exist, so `not region.involves(list)` with a
  wrong position picks everyone.

## Finding people with a query
A query is `:in_list(list)`, `:all_of([…])` for "and", `:any_of([…])` for "or" or `:negated(…)` for
"not", nested as you like. "Not" means the keys of the diagram's other lists. This one finds the
staff who haven't opted out.

```stet
  to_write_to = diagram.items_matching(:all_of([:in_list(0), :negated(:in_list(2))]))
  Console.print("Write to: {to_write_to.map(person => person.email).join(" ")}")
```
```text
Write to: ann@x.org bob@x.org eve@x.org
```

## Planning which lists to retire
`plan` works out which lists can go together without losing anyone who matters. Here staff and
on_call are both candidates, but only on_call can go safely.

```stet
  // Nothing is sent to opted_out, so it's a reference, and can't stand in for a retired list.
  plan = diagram.plan(venn.PlanRequest { candidates: [0, 1], references: [2], aim: :in_my_order })
  for retired in plan.retired { Console.print("Retire list {retired.list}") }
  for kept in plan.kept { Console.print("Keep list {kept.list} for {kept.keys.join(" ")}") }
```
```text
Retire list 1
Keep list 0 for ann@x.org bob@x.org cy@x.org eve@x.org
```

A `PlanRequest` has these fields.

| Field | What it is |
|-|-|
| `candidates` | The lists that may be retired, starting with the one that you'd most like to lose. |
| `references` | Lists that nothing is sent to, such as opt-outs or an export. There are none by default. |
| `who_matters` | A query, judged on all the lists before any is retired. By default it's everyone. |
| `aim` | `:in_my_order` or `:as_many_as_possible`. |

A list is *live* unless it's a reference or has been retired. A key is *needed* if it matches
`who_matters` and is on a live list, and a plan is *safe* if every needed key is still on one
afterwards. Someone who's on a reference list can still be needed, so if those who opted out
shouldn't keep a list alive, also say `who_matters: :negated(:in_list(opted_out))`. References
only matter to a plan, so a list that's kept may still be called redundant.

- `:in_my_order` takes each candidate in turn, and retires it if that's safe, given those already
  retired. It takes any number of candidates.
- `:as_many_as_possible` retires as many candidates as any safe plan does. Between two such plans,
  it takes the one that retires the earliest candidate on which they differ. A candidate is *free*
  if retiring it alone is safe, and *contested* if it has a needed key whose live lists are all free
  candidates. Up to 20 may be contested.

Naming a list twice counts once, at its first place. The `Plan` has these fields.

| Field | What it is |
|-|-|
| `retired` | A `Retired { list, remaining, let_go }` for each list that goes. Each of its different keys, needed or not, counts towards the `Share { list, count }` of the lowest-numbered live list that still has it, or else towards `let_go`. |
| `kept` | A `Kept { list, keys }` for each candidate that stays, with the needed keys that it alone still reaches. |
| `let_go` | One item for each key that was on a live list and is now on none, the same one that a query gives. |

`plan` fails with the first of these that applies. To tell them apart, catch the failure and write
`match e { NoSuchList(missing) => …; CandidateIsReference(both) => …; TooManyContested(many) => … }`.
1. `NoSuchList { list, list_count }`, if a candidate, a reference or the query names such a list.
2. `CandidateIsReference { list }`, if a list is both.
3. `TooManyContested { count }`, if the aim is `:as_many_as_possible` and over 20 are contested.

## Looking at a few lists
Many lists make too many regions to read. `select` gives a new diagram of just the lists that you
choose, and needs neither the records nor the key function.

```stet
  // The lists are numbered as they're chosen, so here opted_out is 0 and on_call is 1. Ann and Eve
  // are on neither, so they're left out.
  few = diagram.select([2, 1])
  for region in few.regions {
    Console.print("On just {region.lists}: {region.keys.join(" ")}")
  }

  // These are the lists that the plan leaves live: neither retired, nor the reference.
  gone = plan.retired.map(retired => retired.list) + [2]
  live = List.filled_by(diagram.list_count, list => Size(list)).filter(list => not gone.has(list))
  Console.print("People still reached: {diagram.select(live).key_count()}")
```
```text
On just [1]: bob@x.org
On just [0]: cy@x.org dee@x.org
People still reached: 4
```

- The new diagram takes every call that any does, including `plan` and `select`. **Its questions and
  answers use the new numbers,** so its list `n` is the one at position `n` of your choice.
- It knows nothing of the other lists. So "not" means the keys of the other chosen lists, and a list
  is only redundant, or safe to retire, if the chosen ones cover it.
- Its keys stay in the order that they had, each with the item that it had, even if that came from a
  list that wasn't chosen.
- The diagram that it came from is unchanged. You may choose no lists at all.

`select` fails with the first of these that applies. To tell them apart, catch the failure and write
`match e { NoSuchList(missing) => …; ListChosenTwice(twice) => … }`.
1. `NoSuchList { list, list_count }`, for the first list that doesn't exist.
2. `ListChosenTwice { list }`, for the first list that's named a second time.

## Speed and limits
The number of lists has no limit. The times below were measured on one machine, as a guide.

- `split` takes time in proportion to the number of items. Nine lists of a million addresses each
  took about 5 seconds and 1.5 GB.
- `overlap(a, b)` only looks through the list that has fewer regions, whichever comes first.
- `overlaps()` and `containments()` skip the pairs of lists that share no key, but **they may be
  slow where keys are on very many lists.** `overlaps()` took 28 seconds for 3,650 near copies of a
  list of 5,000, and `containments()` took 43 for 100,000 lists that drew on just 100 keys.
- A short query that confines its answer to a few small lists, such as "in this group and not opted
  out", is quick however large the rest is, in whichever order its parts are written. Asking one for
  each of 20,000 groups took under 0.1 seconds in all. Any other query may visit every region, and
  one of over 1,000 parts always does.
- An "or" or an "and" of many lists, with or without a "not" on each, takes little longer than that
  visit. But an "or" of many "and"s, or an "and" of many "or"s, may try each of them on each region,
  which took 0.3 seconds for 100 of them and 300,000 regions.
- Queries are worked out by recursion, so give a long "or" to one `:any_of` in place of nesting it.
- A plan in your order takes about as long as `split`. One for as many as possible took about a
  second with 20 contested lists and a million keys, and is refused if more are contested.
- `select` takes at most about as long as `split` did. Choosing small lists is quick however large
  the rest is: choosing each of 20,000 groups beside the next took 0.15 seconds in all.

## What's proved
Stet's prover has checked each of these for every input, within the bounds that the next section
gives.

- Every key is in exactly one region, once, and that region names exactly the lists that have it. No
  region is empty, and no two have the same lists.
- The regions that involve a list add up to its number of different keys.
- Repeats within a list don't change any key's memberships.
- A list is called redundant exactly when it has no key of its own, so dropping it alone loses
  nobody.
- Distinct counts, overlaps, containments and `keys_in_at_least` are exactly what the lists
  themselves give, with nothing left out or given twice.
- A query gives one item for each key that matches and for no other, and that item has that key. It
  fails exactly when it names a list that doesn't exist, and `NoSuchList` then holds such a list and
  the number of lists.
- To see whom you'd lose by keeping only some lists, ask for those who are on none of them, with
  `:negated(:any_of([…]))`. That gives all of those people, and nobody else.
- The item for a key is the first one that has it, in the lists that were split.
- Keys and items come in the order in which they first appear in the lists that were split, regions
  in the order of their first keys, and lists and pairs of lists in ascending order.
- A plan retires only candidates, and never lets a needed key go. No candidate that it keeps could
  safely be retired as well.
- With `:in_my_order`, a candidate is retired exactly when that's safe, given those already retired.
- With `:as_many_as_possible`, no safe plan retires more, and a tie goes to the plan that retires
  the earlier candidate.
- Every candidate is either retired or kept. A plan's `retired`, `kept` and `let_go` hold exactly
  what their table above says, and a retired list's counts add up to its number of different keys.
- `plan` fails exactly in its three cases, in the order given above. The failure holds a list that's
  at fault, or the true number of contested candidates.
- A key is on a list of a diagram from `select` exactly when it was on the list that was chosen for
  that place. The diagram has just those keys, in the order and with the items that they had, and
  what's said above of regions, counts, queries and plans holds of it too.
- `select` fails exactly in its two cases, in the order given above. The failure holds the first
  list that's at fault.
- `split` fails exactly when the key function fails for some item.
- Every call ends, and none panics if the positions that it's given exist, unless a query is nested
  so deeply that it runs out of stack.

proved.stet states the main rules on a caller's own lists of records, several of which may share a
key. That `select` leaves the first diagram as it was needs no proof, since the compiler only lets
it read that one.

### Where the proofs stop
- The proofs are checked for this folder's types and key functions, and not for yours. Every call is
  covered for records with Text keys, where the key is the address in lower case or comes from any
  table of aliases. `split` is also covered for Int keys, with a key function that can fail. To have
  a rule proved for your own types, put a claim on your function that calls the package. Even
  without one, your release proves some of the package's claims again, which may take a minute the
  first time.
- They don't cover running out of memory, or a key function that panics, never ends or has effects.
- They say nothing about how long a call takes.
- `stet add` warns that the package has guards and a `panic`. Those are run-time checks on its
  indexes, lookups and sums. They stay in the built code, though the proofs above show that they
  never fail.
- **A program that says `must not panic` can't be released,** since that forbids those guards too,
  even in the packages that it calls. You can put `claim never panics` on a function of your own,
  with `except ["deep recursion"]` if it makes a query or a plan. That claim isn't yet proved if the
  key is a fixed-size array of lists and the function calls `distinct_count`, `select` or `plan`.

## What's checked at run time
If you give one of a `Venn`'s calls a list that doesn't exist, a query, a plan or `select` fails,
and any other call panics. The tests try each place where a list can be passed. `region.involves`
doesn't check, and just says no.

## What's only tested
The tests check the following, and no proof covers it.

- Each failure has the right words, and a query's or a plan's names the first list that's at fault.
- The key function is called once for each item, in order, and `split` passes on the first of its
  failures.
- A query nested 10,000 deep fits on the stack of a native program's `main`.
- On 100,000 lists, the reports, long queries and plans that test/growth.stet tries each take no
  more than 20 times as long as `split`, and `select` no more than 3 times.
- A plan for 20 contested lists and a million keys takes under 30 seconds, in test/large.stet.
- A short query, an overlap or a choice that's confined to small lists takes at most 10 times as
  long when the rest is 200 times as large, in test/small_lists.stet. One for each of 20,000 groups
  takes under two seconds in all, in test/groups.stet.
- A program that adds the package can be released. The scripts test/release_*.sh release the
  examples above as one program, and check that it prints what's shown. They also release a program
  with a claim about its plan, two whose keys are rows, and one that makes every call.
  slow/releases.sh tries more kinds of key, and isn't part of `stet test`.

The tests also compare every call with a slow model, and run millions of items.

## Changing the package
The top of venn.stet says which file does what. Read proofs/README.md before you edit a claim or a
proof, since one that passes here can still stop a user's release.
