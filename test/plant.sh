#!/bin/sh
# Runs the whole conveyor plant in an optimized build. The expected output came from the plain lane.
set -eu
folder=$(mktemp -d)
trap 'rm -rf "$folder"' EXIT
stet build bench/plant.stet -o "$folder/plant"
"$folder/plant" 10000 > "$folder/output"
diff - "$folder/output" <<END
400823 items on the belts
20669 items on the sorter
checksum 17508977013795086689
END
