#!/bin/sh
# Runs the largest requests whose lookahead limit is 0 through a built program. Together they take
# about 35 seconds.
. test/helpers.sh
expect_answers bench/prefix_codes.stet 240 <<'END'
1,000 words after 250 bytes: length 2
1,000 long words after 250 bytes: length 10002
1,000 words after 5,000 long ones: length 5010
a million words: length 20
a trillion words: the search ran out of effort at length 40
50,000 barcodes: AAAAAAAAAAC to CAAAACCGATT
200,000 random barcodes: AAAAAAAAAAA to CAAAAAGTTTG
two serial numbers: 0000001 to 0999999
a million serial numbers: 1000000 to 1999999
1,050 long words: 000000000001 to 011111001111
ten lengths that fall short: 000000000000000000001 to 000000000000000000001
END
