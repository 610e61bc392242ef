#!/bin/sh
# Releases more programs than the gate has time for. Run it from the package's folder after a change
# to a claim or a proof.
. test/helpers/caller.sh

# This has the README's query and its plan, but no `select`. The gate releases all of its examples.
readme_examples 2 3

claimed_plan '"{number}"'
claimed_plan '("{number}", number)'
planned_rows Text '["ann", "lee"]' '["bob", "ray"]'
planned_rows Int '[1, 2]' '[2, 1]'

# This claim rests on those of every call, so each release has to prove them for its kind of key.
no_panics='claim never panics except ["deep recursion"]'
every_call 'number' "$no_panics"
every_call '"{number}"' "$no_panics"
every_call 'Entry { number }' "$no_panics"
every_call '(number > 1, u8.of(number))' "$no_panics"
every_call '["{number}"].list()' "$no_panics"
every_call '[[number].list()].list()' "$no_panics"
every_call '[Entry { number }].list()' "$no_panics"

# README.md gives a limit: that claim isn't proved if the key is a fixed-size array of lists. The
# program has to be released without the claim, and with it may be refused for that reason alone.
array_key='[[number].list(), [0].list()]'
every_call "$array_key"

# Whether a release's report has one unproved claim, and blames only the sums of a list's keys. It
# names either the functions that have those sums, or the lemma that says that they fit.
is_known_limit() {
  sums='`Venn\.(distinct_count|share_out)`|prove `venn\.involving\[list\]\.sum\('
  reasons=$(grep -E "couldn't prove|may panic in" "$1") || return 1
  grep -q "^release: FAILED: the claim at .* isn't proved" "$1" &&
    ! printf '%s\n' "$reasons" | grep -Evq "$sums"
}

every_call_program "$array_key" "$no_panics" | (
  enter_new_project
  report=$callers/report
  if release >"$report" 2>&1; then
    expect_output "$every_call_output"
    echo "Passed. Every program was released, even the last, so README.md's limit on a key that's"
    echo "an array of lists may no longer apply."
  elif cat "$report" && is_known_limit "$report"; then
    echo "Passed. The last program was refused, as README.md says: its claim never to panic isn't"
    echo "proved for a key that's an array of lists. Every other program was released."
  else
    echo "FAILED. The last program was refused, and not just for the limit that README.md gives."
    exit 1
  fi
)
