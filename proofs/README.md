# Before you edit a claim or a proof
**A proof that passes in this folder can still stop a user's release.** A generic function is only
proved for the types and closures that it's called with. So a program that adds the package proves
the claims that it depends on again, for its own keys and items, even if it has no claims of its
own. It has neither this machine's cache nor proofs/found/ to help it, and its search has a limit.
A proof that needs a long search here may reach that limit there, and the release then fails on a
claim that its author can't mend.

So keep each search short:
- If `stet prove` says that it's "still trying", or that it kept a file for a long search, add a
  step, or move the hard part to a function that doesn't depend on the key's type.
- Give such a step a comment, or `stet prove --prune` may remove it. Pruning only knows what this
  folder's own types need.

This goes for the claims, invariants and steps among the code, as well as for the lemmas here. Each
file here has those for the file of the same name in the folder above.

## What to run afterwards
Run these from the package's folder.
1. `stet prove --thorough --fresh`, since a warm cache can hide a failure. Commit any change to
   proofs/found/.
2. `stet test --thorough --scripts`, which releases one separate program of each kind.
3. `slow/releases.sh`, which releases programs with many more kinds of key. It takes about a quarter
   of an hour, and the gate doesn't run it.
