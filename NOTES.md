# Notes

## Rules that must always hold
1. Everyone is in exactly one region, which names exactly the lists that they're on. There's one
   region for each combination of lists that occurs, and no others.
2. Being on a list twice counts the same as being on it once, and the regions that involve a list
   add up to the number of different keys on it.
3. A list is called redundant exactly when it has nobody of its own, so dropping it alone loses
   nobody.
4. An overlap, a containment or a query gives the answer that checking the lists by hand would, with
   nobody left out and nobody given twice.
5. A `Venn` never guesses. It answers every question except these, which it always refuses:
   - one that names a list that doesn't exist, even where that couldn't change the answer
   - a plan in which a list is both a candidate and a reference
   - a plan for "as many as possible" in which more than 20 candidates are contested
   - a choice of lists that names one twice.
6. A plan retires only candidates, and never lets a needed key go. A key is needed if it matches the
   query, judged on all of the diagram's lists, and is on a list that isn't a reference.
7. No candidate that a plan keeps could safely be retired as well, and with "as many as possible" no
   safe plan retires more.
8. A retired list's counts, with those let go, add up to its number of different keys.
9. In a diagram of chosen lists, a key is on a list exactly when it was on the list that was chosen
   for that place. Every other rule holds of that diagram too, for its own lists and numbers.
10. A program that adds the package can be released, whichever calls it makes and whatever its keys
    are, unless it forbids every panic in the packages that it calls, or a claim of its own isn't
    proved.

## Other rules
- If several lists are at fault, a query's or a plan's failure names the first that's written. A plan
  looks at its candidates first, then at its references, and then at its query.
- The failure for a missing list has the same words for a query, a plan and a choice of lists: "there
  is no list 9; lists count from 0 and the number of them is 9".
- `keys_in_at_least` gives every key for a count of 1 or less.
- An empty `:all_of` matches every key, and an empty `:any_of` matches none.
- No list is reported as overlapping or being within itself by `overlaps()` or `containments()`.
- A query is confined to some lists if nobody could match it without being on one of them, whatever
  the lists hold. One whose answer only happens to be small may still visit every region.
