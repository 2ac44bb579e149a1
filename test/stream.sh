#!/bin/sh
# Tests run vector code a lane at a time, so this puts 100 million messages through the real
# instructions. The answer is what the package gave before it had any vector code for frames.
set -e

folder=$(mktemp -d)
trap 'rm -r "$folder"' EXIT
stet build bench/stream.stet -o "$folder/stream"

timeout 50 "$folder/stream" > "$folder/out"
counts='Counts { delivered: 97424540, malformed: 2233058, too_long: 58, bad_checksum: 797287 }'
echo "$counts, digest 9affbbb80230eae0" | diff - "$folder/out"
