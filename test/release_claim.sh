#!/bin/sh
# Checks that a program can be released with a claim of its own about a plan.
. test/helpers/caller.sh

claimed_plan 'number'
