# venn
Splits the items of many lists into regions, by exactly which lists contain them.
