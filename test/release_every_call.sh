#!/bin/sh
# Checks that a program can be released whichever of the package's calls it makes. Its key is
# a hard one for the proofs, with a text, a number, an optional and lists, all inside one another.
. test/helpers/caller.sh

every_call '(number, [["{number}"].list()].list(), u8.of(number).map(byte => [byte].list()))'
