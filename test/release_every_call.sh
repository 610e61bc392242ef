#!/bin/sh
# Checks that a program can be released whichever of the package's calls it makes.
. test/helpers/caller.sh

every_call '("{number}", number)'
