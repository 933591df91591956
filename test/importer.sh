#!/bin/sh
# Releases the README's examples from a project of its own, as a user would. A `proved require` on a
# pub function would make that release prove much of the package again.
set -eu

package=$(pwd)
project=$(mktemp -d)
trap 'rm -rf "$project"' EXIT
cd "$project"

stet new . tool empty
stet add "$package" shop/clusters

# Releases the README's nth example as out/main.
release_example() {
  awk -v n="$1" '/^```$/ { inside = 0 } inside { print } /^```stet$/ { inside = ++seen == n }' \
    "$package/README.md" > src/main.stet
  stet needs src/main.stet --fix
  stet release > release.log 2>&1 || { cat release.log; exit 1; }
  if grep '^Proved' release.log; then
    echo "the example has no claims, so its release shouldn't have to prove any"
    exit 1
  fi
}

release_example 1
out/main > printed
diff - printed <<END
2 merged into 1
acme/kettle and city/kettle share ean 4006381
city/kettle and bolt/kettle share part KT-200
bolt/kettle split off as 3
END

release_example 2
out/main > printed
diff - printed <<END
bolt/rake split off as 2
2 merged into 1
END

# demo/catalog.tests has most of the saving example's tests, so the two have to be one program.
release_example 3
grep -v '^import' src/main.stet > shown
grep -v '^import' "$package/demo/catalog.stet" | diff - shown

# Each run restores what the last one saved. Before the last, the file's limit is lowered and its
# highest is raised.
{
  out/main --new
  out/main acme/kettle "ean 4006381"
  out/main bolt/kettle "part KT-200"
  out/main city/kettle "ean 4006381" "part KT-200"
  out/main acme/lamp
  sed -e 's/"limit":50/"limit":1/' -e 's/"highest":3/"highest":1000/' catalog.json > altered.json
  mv altered.json catalog.json
  out/main bolt/rake
} > printed
diff - printed <<END
acme/kettle is in cluster 1
bolt/kettle is in cluster 2
city/kettle is in cluster 1
acme/lamp is in cluster 3
1 split
bolt/rake is in cluster 1003
END

# What's ignored lasts from one run to the next.
echo '{"listings":{"limit":50,"highest":0,"records":[],"ignored":["see photo"]}}' > catalog.json
test "$(out/main acme/kettle "see photo")" = "acme/kettle is in cluster 1"
test "$(out/main bolt/rake "see photo")" = "bolt/rake is in cluster 2"

# Takes some words of the complaint, and then the arguments of a run that has to be refused.
refused() {
  words=$1
  shift
  before=$(cat catalog.json 2>&1 || true)
  status=0
  out/main "$@" > printed 2> complaint || status=$?
  test "$status" = 1
  test ! -s printed
  grep -qF -e "$words" complaint
  test "$(cat catalog.json 2>&1)" = "$before"
}

# A damaged file stops the program, and isn't overwritten.
echo '{"listings":{"limit":-1,"highest":0,"records":[]}}' > catalog.json
refused listings.limit city/sofa

new_catalog() {
  rm catalog.json
  out/main --new
}

# Twenty runs at once each get a number of their own, which is saved.
new_catalog
runs=
for n in $(seq 20); do
  out/main "k$n" "i$n" > "printed.$n" &
  runs="$runs $!"
done
for run in $runs; do wait "$run"; done
test "$(sed 's/.* //' printed.* | sort -n)" = "$(seq 20)"
for n in $(seq 20); do
  number=$(sed 's/.* //' "printed.$n")
  grep -qF "{\"key\":\"k$n\",\"identifiers\":[\"i$n\"],\"cluster\":$number}" catalog.json
done
grep -qF '"highest":20,' catalog.json

# Of twenty runs at once with one key, just one succeeds.
new_catalog
for n in $(seq 20); do
  { out/main k "i$n" >> reports 2> /dev/null && echo "i$n" >> winners || echo $? >> refusals; } &
done
wait
test "$(cat reports)" = "k is in cluster 1"
test "$(grep -cx 1 refusals)" = 19
record="{\"key\":\"k\",\"identifiers\":[\"$(cat winners)\"],\"cluster\":1}"
grep -qF "\"records\":[$record]" catalog.json

# A catalog that has been moved doesn't start again.
new_catalog
test "$(out/main kettle x)" = "kettle is in cluster 1"
mv catalog.json moved.json
refused --new rake y

# Nor does a link to one that isn't there, whether or not its folder is.
ln -s elsewhere/linked.json catalog.json
refused --new rake y
mkdir elsewhere
refused --new rake y
refused exists --new
test ! -e elsewhere/linked.json
mv moved.json elsewhere/linked.json
test "$(out/main rake y)" = "rake is in cluster 2"
grep -q rake elsewhere/linked.json
test -L catalog.json

release_example 4
test "$(out/main)" = "bolt/rake is in cluster 2"

# That example's first_load gets a million records, which would take over a minute to insert.
sed '/^fn main/,$d' src/main.stet > shown
cat shown - > src/main.stet <<'END'
fn main() {
  var rows = List<(Text, List<Text>)>(), drawn = 1
  for at in 0..1_000_000 {
    first = drawn * 48_271 % 2_147_483_647
    drawn = first * 48_271 % 2_147_483_647
    rows.push(("{at}", ["ean {first % 250_000}", "part {drawn % 40_000}"]))
  }

  start = Clock.monotonic()
  listings = first_load(10, rows)
  Console.print("under 10 s: {Clock.monotonic() - start < 10s}")
  sizes = listings.cluster_numbers().filter_map(number => listings.size_of(number))
  Console.print("{sizes.size} clusters, the largest of {sizes.max() else never}")
  Console.print("{listings.placeholders().size} placeholders")
}
END
stet build
tmp/main > printed
diff - printed <<END
under 10 s: true
252689 clusters, the largest of 57
40686 placeholders
END
