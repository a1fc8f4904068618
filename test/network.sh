#!/bin/sh
# Runs 200 joined belts in an optimized build. The checksums came from simpler programs,
# which ran every round.
set -eu
folder=$(mktemp -d)
trap 'rm -rf "$folder"' EXIT
stet build bench/network.stet -o "$folder/network"
"$folder/network" 20000 > "$folder/output"
diff - "$folder/output" <<END
One loop: 13 waiting, checksum 11395878863076823695
Merging in pairs, down to one belt: 169 waiting, checksum 5898254916797506810
The same, taking turns: 189 waiting, checksum 14409052935885053218
END
