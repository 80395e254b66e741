#!/bin/sh
# Builds the crate, runs the Rust caller's tests, and then runs the caller as README.md does.
set -eu

stet build --lib rust heatmap.stet -o dist/rust
cargo test --release --offline --quiet --manifest-path hosts/rust/Cargo.toml

work=$(mktemp -d)
trap 'rm -r "$work"' EXIT
viewer=hosts/rust/target/release/viewer
cargo build --release --offline --quiet --manifest-path hosts/rust/Cargo.toml
$viewer sample "$work/chart.ppm"
$viewer linear "$work/chart.ppm" "$work/repainted.ppm" "$work/values.csv" 400,20,20,281 300=0 20=100
test "$(awk -F, 'NR == 151 { printf "%.1f\n", $201 }' "$work/values.csv")" = 18.4

# The page has no value, and the bar's middle is 50. One level of color there is worth 0.1.
test "$(awk -F, 'NR == 161 { printf "%s,%.1f", $1, $411 }' "$work/values.csv")" = ",50.0"
test "$(wc -c <"$work/chart.ppm")" = "$(wc -c <"$work/repainted.ppm")"
test "$(cksum <"$work/chart.ppm")" != "$(cksum <"$work/repainted.ppm")"

# In ember, the bar's bottom pixel has the first color. The file's header takes 15 bytes.
$viewer linear "$work/chart.ppm" "$work/ember.ppm" "$work/values.csv" 400,20,20,281 300=0 20=100 --colors 140a3c,C83C46,ffe6b4
test "$(od -An -tx1 -j $((15 + 3 * (300 * 480 + 410))) -N3 "$work/ember.ppm" | tr -d ' ')" = 140a3c

# The table's second line has the missing cell.
$viewer sample-table "$work/table.ppm"
$viewer table linear "$work/table.ppm" "$work/table.csv" 50,40,480,360 8x8 560,40,20,360 399.5=0 39.5=100
test "$(awk -F, 'NR == 2 { printf "%.1f,%s,%d", $1, $3, NF }' "$work/table.csv")" = "57.5,,8"
