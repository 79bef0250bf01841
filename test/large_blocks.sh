#!/bin/sh
# Pads and unpads long messages and large blocks in a built program, and asks whether large tables
# can be padded safely. Together they take about 10 seconds, and would take hours if each place
# where the fill could begin were decoded afresh.
. test/helpers.sh
expect_answers bench/padding.stet 120 <<'END'
a million words: 3014656 symbols, decodes true
ten million words: 30015488 symbols, decodes true
a block that's nearly all fill: 100000000 symbols, decodes true
fill that begins a long word: 1000000 symbols, decodes true
a run that's all held: 4063232 symbols, decodes true
fill that's a word: the fill can't be told from the message, which could end at position 1 or 2
100,000 words: safe true
500 nested words: safe false
5,000 long leftovers: safe true
a block that's one longer: safe false
END
