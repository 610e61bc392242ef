# Reviews

The four bugs below have been fixed, as has the slow `select`. The owner settled the other questions
as the package stands, and README.md gives each as a limit.

## 2027-01-07, of commit fee3a45
I found two bugs, and no wrong answer. Everything was tried from a separate program that added the
package with `stet add`, on Stet 20270105-b000e3838.

### Bugs
**1. A program that calls `plan` can't be released, and that includes README.md's own example.**
- Input: run `stet new user tool`, empty its src/ and test/, and run
  `stet add PATH/TO/THIS/FOLDER team/venn`. Save README.md's first example as src/main.stet, and run
  `stet check --fix` and `stet release`.
- Right answer: a release. SPEC.md asks for a package that other programs import, and this caller has
  no claims of its own.
- What it did: after about 45 seconds, `release: FAILED: 2 claims aren't proved
  (deps/team.venn/choose.stet:22, deps/team.venn/plan.stet:172)`. The search reached its limit on
  `in_first_places`, and on `contested_by_keys<Text, Person>` at proofs/plan.stet:59. A second try
  and `stet prove --thorough` fail on the same two.
- So does README.md's advice to put a claim on your own function, if that function calls `plan`. I
  tried that a plan retires only candidates, with keys of Text, Int and `(Text, Int)`.
- `stet run` and `stet build` work. Two callers that use `split`, `select`, the reports and queries,
  but not `plan`, were released. One had its own record type and claims.

**2. `overlap(a, b)` takes minutes where `overlap(b, a)` takes a fraction of a second.**
- Input: list 0 is everyone, the Ints from 0 to 499,999. Lists 1 to 50,000 each have 20 of them,
  drawn by `random.new(1)`, which makes 344,833 regions. Ask `overlap(0, list)` for each small list,
  as a team would to see how much of each group is on its main list.
- Right answer: the counts in about the time that the other order takes, since it's the same question.
  README.md puts no limit on the number of lists, and doesn't say that the order matters.
- What it did: the counts were right, but took 9 minutes while the machine was busy. `overlap(list, 0)` gave
  the same ones in 0.14 seconds, and `split` took 0.4. On an idle machine, with 20,000 small lists
  and 200,000 people, it was 50 seconds against 0.02.

### For the owner to decide
- `containments()` is slow if very many lists draw on few keys, even when it finds nothing. For
  100,000 lists, each of 20 draws from 100 keys, it took 43 seconds, and `split` took 0.15. README.md
  only promises to skip the pairs that share no key, and here nearly every pair shares one.
- `overlaps()` is slow if each key is on very many lists. For 3,650 daily copies of a list of 5,000,
  with two keys replaced each day, it took 28 seconds, and `split` took 0.5. `containments()` took 9.

### What else I tried, and found right
- README.md's examples print what they say.
- 40,000 plans on chosen diagrams, with both aims, references, an opt-out query, repeats and many
  ties. The lists retired and the keys let go matched a separate search of every subset.
- 20 and 22 contested lists, and catching and telling apart each failure from outside the package.
- Keys that are tuples, records, variants, Bools, empty text, text with a NUL and two spellings of é.
  Items that hold NaN or a Map, and a key function with effects.
- Choosing no lists, choosing from none, and replacing a diagram with a choice from itself.
- `select` and a plan in my order took at most about 1.5 times as long as `split`, on dense lists,
  overlapping copies, 100,000 lists and five million keys. Keys that are multiples of a large power of
  two don't slow `split`.
- The gaps that README.md names. An "or" of 4,950 "and"s took 3 seconds on 343,000 regions. A query
  nested 100,000 deep was answered, and one that alternates "and" and "or" 300,000 deep stopped the
  program, as the owner has already accepted.

## 2027-01-07, a second review, of commit ac3502f
I found two more bugs, and no wrong answer. The code hasn't changed since the review above, so I
didn't try its two bugs again. Each caller was set up as in its bug 1, on the same version of Stet.

### Bugs
**3. A program that calls `select` can't be released if its key is a list of texts or of Ints.** It
needn't call `plan`, or have claims of its own.
- Input: save this as src/main.stet, and run `stet release`. Its key is a whole row of a table.
  ```stet
  import team/venn

  fn main() {
    lists: List<List<List<Text>>> = [[["ann", "lee"]], [["ann", "lee"], ["bob", "ray"]]]
    diagram = venn.split(lists, row => row)
    Console.print("{diagram.select([1]).key_count()}")
  }
  ```
- Right answer: a release that prints 2. `split` accepts this key, and README.md warns of no failed
  release except for `plan`. With the reports and a query in place of `select`, it's released.
- What it did: `release: FAILED: the claim at deps/team.venn/select.stet:57 isn't proved`, naming the
  obligation on line 32, for `Venn.select<List<Text>, List<Text>>`. A second try and
  `stet prove --thorough` fail there too. `stet run` and `stet build` work.
- It's the same with `List<Int>` keys, and with a record whose key is the sorted words of its name, so
  that "Ann Lee" matches "Lee Ann".

**4. Asking one short query about each of many lists takes minutes.**
- Input: 50,000 lists, each of 20 Ints below 500,000, drawn by `random.new(1)`, which makes 344,832
  regions. List 0 is the opt-outs. For each list, get the people to write to, with
  `items_matching(:all_of([:in_list(list), :negated(:in_list(0))]))`.
- Right answer: those people within seconds, since no answer has more than 20. This is README.md's own
  query, and no other call gives a list's people. README.md puts no limit on the number of lists, and
  only warns of queries that are long.
- What it did: the answers were right, but took 11.5 minutes, with other work on the machine for part
  of that. `split` took 0.3 seconds, and getting the same answers from the lists with Sets took 0.09.
- On an idle machine, with 20,000 lists and 200,000 people, it took 92 seconds. `count_matching` took
  86, where `distinct_count(list) - overlap(list, 0)` gave the same total in 0.007.

### For the owner to decide
- A program that says `must not panic` can't be released, even if it only calls `split` and
  `key_count`: "`split` may panic", at venn.stet:235. README.md says that the guards stay and are
  proved never to fail, but not that they rule this out. `claim never panics` on a caller's function
  that calls `split` and `overlap` is proved.
- `select` is slow if it's called for each of many lists. On those 20,000 lists, choosing each beside
  list 0 took 16 seconds in all, and splitting each pair's records again took 0.06. Each call is well
  within the ticket's limit.

### What else I tried, and found right
- 2,200 random diagrams of 1 to 257 lists, and a choice from each, in an optimized build, against a
  separate model in Python. The regions, overlaps, containments, redundant lists, `keys_in_at_least`,
  nested queries and every field of a plan in my order all matched.
- Callers of `select` were released with keys of Text, Int, u32, ranged types, optionals, tuples,
  variants, bytes, arrays and records, even a record that holds a list of texts. So were those with
  floats or Maps in their items, with four kinds of diagram at once, and with a key function that
  fails, logs, counts its calls or uses `unicode`.
- Several tasks choosing from one shared diagram, and a query nested 10,000 deep inside a task.
- A caller released as a Python library, where `select`'s two failures arrive as different exceptions.
- The demo's report, `stet release` of the package itself, and `stet prove deps` in a caller.
- Large items, long keys that differ only in the middle, grids of tuple keys, one key repeated 18
  million times, and 2,000 lists that are nested, identical or each missing one key. `select` and
  plans took at most about as long as `split`. `containments()` took 14 seconds on the last of those,
  and `overlaps()` took 9, which is the slowness on near copies that's noted above.
