# Notes

## Open questions about the spec
- **Should two identical lists both be called redundant?** The spec says that a list is redundant
  exactly when it has no key of its own, so both are, though dropping both would lose keys. The
  package follows the spec: any *one* redundant list is safe to drop, and README.md warns about more.
- **Which item stands for a key that several items share?** The spec doesn't say. It's the first one,
  reading the lists in order, even if that came from a list that the question doesn't mention.
  So asking for those on the current list gives someone's old record, if an old list was passed
  before it. The alternative is to keep each list's own item, and give one from a list that the query
  asks for, which takes more memory and needs a rule for "or" and "not".
- **Should a region refuse a list that doesn't exist?** The spec doesn't say. `region.involves` says
  no for one, so `not region.involves(list)` with a wrong position picks everyone, where a query is
  refused. The alternative is for each region to hold the number of lists, and panic as a `Venn` does.
- **How deep may a query be nested?** The spec says "any combination". There's no limit but the stack,
  and running out is a panic. A native program holds about 100,000 levels, and a browser far fewer.
  The alternative is a stated limit, with a failure that a caller can catch.

## Rules that must always hold
1. Everyone is in exactly one region, and it names exactly the lists that they're on.
2. There's one region for each combination of lists that occurs, and no others.
3. The regions that involve a list add up to the number of different keys on it.
4. Being on a list twice counts the same as being on it once.
5. A list is called redundant exactly when it has nobody of its own, so dropping it loses nobody.
6. An overlap, a containment or a search gives the answer that checking the lists by hand would, with
   nobody left out and nobody given twice.
7. A question about lists that exist gets an answer, and one about a list that doesn't exist never
   gets one from a `Venn`.

## Other rules
- A query that names a list that doesn't exist is refused whole, even if that part of it couldn't
  change the answer, and even if the lists are empty.
- If a query names several lists that don't exist, `NoSuchList` holds the first that's written.
- `keys_in_at_least` gives every key for a count of 1 or less.
- An empty `:all_of` matches every key, and an empty `:any_of` matches none.
- No list is reported as overlapping or being within itself by `overlaps()` or `containments()`.
