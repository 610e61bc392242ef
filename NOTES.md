# Notes

## Open questions about the spec
There are none.

## Rules that must always hold
1. Everyone is in exactly one region, and it names exactly the lists that they're on.
2. There's one region for each combination of lists that occurs, and no others.
3. The regions that involve a list add up to the number of different keys on it.
4. Being on a list twice counts the same as being on it once.
5. A list is called redundant exactly when it has nobody of its own, so dropping it loses nobody.
   Two identical lists are both redundant, and a plan's references make no difference to it.
6. An overlap, a containment or a search gives the answer that checking the lists by hand would, with
   nobody left out and nobody given twice.
7. A question about lists that exist gets an answer, apart from the refusals of rules 11 and 14,
   and one about a list that doesn't exist never gets one from a `Venn`.
8. A plan retires only candidates, and never lets a needed key go. A key is needed if it matches the
   query, judged on all of the diagram's lists, and is on a list that isn't a reference.
9. No candidate that a plan keeps could safely be retired as well, and with "as many as possible" no
   safe plan retires more.
10. A retired list's counts, with those let go, add up to its number of different keys.
11. A plan is never a guess. It's refused if a list is both a candidate and a reference, or if the aim
    is "as many as possible" and more than 20 candidates are contested.
12. In a diagram of chosen lists, a key is on a list exactly when it was on the list that was chosen
    for that place. Every other rule holds of that diagram too, for its own lists and numbers.
13. The diagram that lists were chosen from answers everything as before.
14. A choice of lists that names one twice is refused.
15. A program that adds the package can be released, whichever calls it makes and whatever its keys
    are, unless it forbids every panic in the packages that it calls, or a claim of its own isn't
    proved.

## Other rules
- A query that names a list that doesn't exist is refused whole, even if that part of it couldn't
  change the answer, and even if the lists are empty.
- If a query names several lists that don't exist, `NoSuchList` holds the first that's written. A plan
  looks at its candidates first, then at its references, and then at its query.
- A plan is refused for a list that doesn't exist before one that's both a candidate and a reference,
  and for either before the limit. Of several that are both, it names the first candidate.
- A key's first appearance is among all the lists that were split, including references and lists that
  weren't chosen, so that's the order of a kept list's keys too.
- The failure for a missing list has the same words for a query, a plan and a choice of lists: "there
  is no list 9; lists count from 0 and the number of them is 9".
- `keys_in_at_least` gives every key for a count of 1 or less.
- An empty `:all_of` matches every key, and an empty `:any_of` matches none.
- No list is reported as overlapping or being within itself by `overlaps()` or `containments()`.
- A query is confined to some lists if nobody could match it without being on one of them, whatever
  the lists hold. One whose answer only happens to be small may still visit every region.
- A query may be nested to any depth that the stack holds.
