#!/bin/sh
# Runs a road of platoons in an optimized build, with up to ten million items.
set -eu
folder=$(mktemp -d)
trap 'rm -rf "$folder"' EXIT
stet build bench/platoons.stet -o "$folder/platoons"
"$folder/platoons" > "$folder/output" 2> "$folder/times"
diff - "$folder/output" <<END
333250 left, and 10084 remain
333250 left, and 1000084 remain
333250 left, and 10000084 remain
END

# The times should be about equal. The margin is for a busy machine.
cat "$folder/times"
awk 'NR == 1 { least = $3 } END { exit !(NR == 3 && $3 <= 8 * least) }' "$folder/times"
