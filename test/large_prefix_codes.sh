#!/bin/sh
# Runs the largest requests that a prefix code is promised through a built program. Together they
# take about 30 seconds, and the time limit leaves room for a slow, busy machine.
set -eu
folder=$(mktemp -d)
trap 'rm -rf "$folder"' EXIT
stet build bench/prefix_codes.stet -o "$folder/prefix_codes"
timeout 240 "$folder/prefix_codes" > "$folder/answers"
diff - "$folder/answers" <<'END'
50,000 barcodes: AAAAAAAAAAC to CAAAACCGATT
200,000 random barcodes: AAAAAAAAAAA to CAAAAAGTTTG
two serial numbers: 0000001 to 0999999
a million serial numbers: 1000000 to 1999999
1,050 long words: 000000000001 to 011111001111
ten lengths that fall short: 000000000000000000001 to 000000000000000000001
END
