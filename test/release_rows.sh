#!/bin/sh
# Checks that a program that chooses lists can be released if each key is a whole row.
. test/helpers/caller.sh

chosen_rows Text '["ann", "lee"]' '["bob", "ray"]'
chosen_rows Int '[1, 2]' '[2, 1]'
