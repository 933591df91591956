#!/bin/sh
# Gives the README's first_load a million records, which would take over a minute to insert.
set -eu
. test/lib/project.sh

# The example keeps its first_load, and gets a main of ours.
example "A first load" > shown
sed '/^fn main/,$d' shown > first_load
cat first_load - > src/main.stet <<'END'
fn main() {
  var rows = List<(Text, List<Text>)>(), drawn = 1
  for at in 0..1_000_000 {
    first = drawn * 48_271 % 2_147_483_647
    drawn = first * 48_271 % 2_147_483_647
    rows.push(("{at}", ["ean {first % 250_000}", "part {drawn % 40_000}"]))
  }

  start = Clock.monotonic()
  listings = first_load(10, rows)
  Console.print("under 10 s: {Clock.monotonic() - start < 10s}")
  sizes = listings.cluster_numbers().filter_map(number => listings.size_of(number))
  Console.print("{sizes.size} clusters, the largest of {sizes.max() else never}")
  Console.print("{listings.placeholders().size} placeholders")
}
END
stet build
tmp/main > printed
diff - printed <<END
under 10 s: true
252689 clusters, the largest of 57
40686 placeholders
END
