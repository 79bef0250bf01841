#!/bin/sh
# Runs the largest requests whose lookahead limit isn't 0 through a built program. Each has to get
# the same answer on any machine. Together they take about 25 seconds.
. test/helpers.sh
expect_answers bench/suggest.stet 120 <<'END'
1,000 words with lookahead: length 2
many checks of a large table: the search ran out of effort at length 16
many checks of a small table: the search ran out of effort at length 14
many lengths: the search ran out of effort at length 2887
one slow check: length 11001
one check that's too slow: the search ran out of effort at length 1000000
a very long beginning: length 3500001
END
