#!/bin/sh
# Checks that all the README's examples, which include a plan, can be released as one program, and
# print what it shows.
. test/helpers/caller.sh

readme_examples $(seq 2 "$(grep -c '^```stet$' README.md)")
