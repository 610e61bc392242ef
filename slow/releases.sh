#!/bin/sh
# Releases more programs than the gate has time for. Run it from the package's folder after a change
# to a claim or a proof.
. test/helpers/caller.sh

# The README's second example goes before the brace that ends the first one's main.
{ example 1 | sed '$d'; echo; example 2; echo "}"; } | expect_release "$first_output
[1]: bob@x.org
[0]: cy@x.org dee@x.org
3"

claimed_plan '"{number}"'
claimed_plan '("{number}", number)'
planned_rows Text '["ann", "lee"]' '["bob", "ray"]'
planned_rows Int '[1, 2]' '[2, 1]'

# This claim rests on those of every call, so each release has to prove them for its kind of key.
no_panics='claim never panics except ["deep recursion"]'
every_call 'number' "$no_panics"
every_call '"{number}"' "$no_panics"
every_call 'Entry { number }' "$no_panics"
every_call '(number > 1, u8.of(number))' "$no_panics"
every_call '["{number}"].list()' "$no_panics"
every_call '[[number].list()].list()' "$no_panics"
every_call '[Entry { number }].list()' "$no_panics"

# This one still fails: the sums in `distinct_count` and `share_out` aren't proved to fit for its key.
every_call '[[number].list(), [0].list()]' "$no_panics"
