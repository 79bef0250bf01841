#!/bin/sh
# Runs the largest requests that a prefix code is promised through a built program. Together they
# take about 30 seconds.
. test/helpers.sh
expect_answers bench/prefix_codes.stet 240 <<'END'
50,000 barcodes: AAAAAAAAAAC to CAAAACCGATT
200,000 random barcodes: AAAAAAAAAAA to CAAAAAGTTTG
two serial numbers: 0000001 to 0999999
a million serial numbers: 1000000 to 1999999
1,050 long words: 000000000001 to 011111001111
ten lengths that fall short: 000000000000000000001 to 000000000000000000001
END
