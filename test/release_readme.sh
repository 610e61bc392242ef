#!/bin/sh
# Checks that the README's first example can be released, and prints what it says.
. test/helpers/caller.sh

example 1 | expect_release "$first_output"
