# Reviews

## 2027-01-07, of commit fee3a45
I found two bugs, and no wrong answer. Everything was tried from a separate program that added the
package with `stet add`, on Stet 20270105-b000e3838.

### Bugs
**1. A program that calls `plan` can't be released, and that includes README.md's own example.**
- Input: run `stet new user tool`, empty its src/ and test/, and run
  `stet add PATH/TO/THIS/FOLDER team/venn`. Save README.md's first example as src/main.stet, and run
  `stet check --fix` and `stet release`.
- Right answer: a release. SPEC.md asks for a package that other programs import, and this caller has
  no claims of its own.
- What it did: after about 45 seconds, `release: FAILED: 2 claims aren't proved
  (deps/team.venn/choose.stet:22, deps/team.venn/plan.stet:172)`. The search reached its limit on
  `in_first_places`, and on `contested_by_keys<Text, Person>` at proofs/plan.stet:59. A second try
  and `stet prove --thorough` fail on the same two.
- So does README.md's advice to put a claim on your own function, if that function calls `plan`. I
  tried that a plan retires only candidates, with keys of Text, Int and `(Text, Int)`.
- `stet run` and `stet build` work. Two callers that use `split`, `select`, the reports and queries,
  but not `plan`, were released. One had its own record type and claims.

**2. `overlap(a, b)` takes minutes where `overlap(b, a)` takes a fraction of a second.**
- Input: list 0 is everyone, the Ints from 0 to 499,999. Lists 1 to 50,000 each have 20 of them,
  drawn by `random.new(1)`, which makes 344,833 regions. Ask `overlap(0, list)` for each small list,
  as a team would to see how much of each group is on its main list.
- Right answer: the counts in about the time that the other order takes, since it's the same question.
  README.md puts no limit on the number of lists, and doesn't say that the order matters.
- What it did: the counts were right, but took 9 minutes while the machine was busy. `overlap(list, 0)` gave
  the same ones in 0.14 seconds, and `split` took 0.4. On an idle machine, with 20,000 small lists
  and 200,000 people, it was 50 seconds against 0.02.

### For the owner to decide
- `containments()` is slow if very many lists draw on few keys, even when it finds nothing. For
  100,000 lists, each of 20 draws from 100 keys, it took 43 seconds, and `split` took 0.15. README.md
  only promises to skip the pairs that share no key, and here nearly every pair shares one.
- `overlaps()` is slow if each key is on very many lists. For 3,650 daily copies of a list of 5,000,
  with two keys replaced each day, it took 28 seconds, and `split` took 0.5. `containments()` took 9.

### What else I tried, and found right
- README.md's examples print what they say.
- 40,000 plans on chosen diagrams, with both aims, references, an opt-out query, repeats and many
  ties. The lists retired and the keys let go matched a separate search of every subset.
- 20 and 22 contested lists, and catching and telling apart each failure from outside the package.
- Keys that are tuples, records, variants, Bools, empty text, text with a NUL and two spellings of é.
  Items that hold NaN or a Map, and a key function with effects.
- Choosing no lists, choosing from none, and replacing a diagram with a choice from itself.
- `select` and a plan in my order took at most about 1.5 times as long as `split`, on dense lists,
  overlapping copies, 100,000 lists and five million keys. Keys that are multiples of a large power of
  two don't slow `split`.
- The gaps that README.md names. An "or" of 4,950 "and"s took 3 seconds on 343,000 regions. A query
  nested 100,000 deep was answered, and one that alternates "and" and "or" 300,000 deep stopped the
  program, as the owner has already accepted.
