#!/bin/sh
# Releases the README's saving example, and runs it on real files. Each check starts in an empty
# folder. demo/catalog.tests has most of the example's tests, which run on a simulated machine.
set -eu
. test/lib/project.sh

release_example "Saving and restoring"
main=$project/out/main

# Takes some words of the complaint, and then the arguments of a run that has to be refused.
refused() {
  words=$1
  shift
  before=$(cat catalog.json 2>&1 || true)
  status=0
  "$main" "$@" > printed 2> complaint || status=$?
  test "$status" = 1
  test ! -s printed
  grep -qF -e "$words" complaint
  test "$(cat catalog.json 2>&1)" = "$before"
}

# Leaves a catalog with one listing in moved.json.
move_a_catalog_away() {
  "$main" --new
  test "$("$main" kettle x)" = "kettle is in cluster 1"
  mv catalog.json moved.json
}

the_simulated_copy_is_the_same_program() {
  grep -v '^import' "$project/src/main.stet" > shown
  grep -v '^import' "$package/demo/catalog.stet" | diff - shown
}

# Before the last run, the file's limit is lowered and its highest is raised.
each_run_restores_what_the_last_saved() {
  {
    "$main" --new
    "$main" acme/kettle "ean 4006381"
    "$main" bolt/kettle "part KT-200"
    "$main" city/kettle "ean 4006381" "part KT-200"
    "$main" acme/lamp
    sed -e 's/"limit":50/"limit":1/' -e 's/"highest":3/"highest":1000/' catalog.json > altered.json
    mv altered.json catalog.json
    "$main" bolt/rake
  } > printed
  diff - printed <<END
acme/kettle is in cluster 1
bolt/kettle is in cluster 2
city/kettle is in cluster 1
acme/lamp is in cluster 3
1 split
bolt/rake is in cluster 1003
END
}

ignoring_lasts_from_run_to_run() {
  echo '{"listings":{"limit":50,"highest":0,"records":[],"ignored":["see photo"]}}' > catalog.json
  test "$("$main" acme/kettle "see photo")" = "acme/kettle is in cluster 1"
  test "$("$main" bolt/rake "see photo")" = "bolt/rake is in cluster 2"
}

a_damaged_catalog_is_refused_and_left_alone() {
  echo '{"listings":{"limit":-1,"highest":0,"records":[]}}' > catalog.json
  refused listings.limit city/sofa
}

twenty_runs_at_once_each_save_a_number_of_their_own() {
  "$main" --new
  runs=
  for n in $(seq 20); do
    "$main" "k$n" "i$n" > "printed.$n" &
    runs="$runs $!"
  done
  for run in $runs; do wait "$run"; done

  test "$(sed 's/.* //' printed.* | sort -n)" = "$(seq 20)"
  for n in $(seq 20); do
    number=$(sed 's/.* //' "printed.$n")
    grep -qF "{\"key\":\"k$n\",\"identifiers\":[\"i$n\"],\"cluster\":$number}" catalog.json
  done
  grep -qF '"highest":20,' catalog.json
}

one_of_twenty_runs_with_the_same_key_succeeds() {
  "$main" --new
  for n in $(seq 20); do
    { "$main" k "i$n" >> reports 2> /dev/null && echo "i$n" >> winners || echo $? >> refusals; } &
  done
  wait

  test "$(cat reports)" = "k is in cluster 1"
  test "$(grep -cx 1 refusals)" = 19
  record="{\"key\":\"k\",\"identifiers\":[\"$(cat winners)\"],\"cluster\":1}"
  grep -qF "\"records\":[$record]" catalog.json
}

a_moved_catalog_is_not_started_again() {
  move_a_catalog_away
  refused --new rake y
}

# It makes no difference whether the folder that the link leads into is there.
a_link_is_refused_until_it_leads_to_the_catalog() {
  move_a_catalog_away
  ln -s elsewhere/linked.json catalog.json
  refused --new rake y
  mkdir elsewhere
  refused --new rake y
  refused exists --new
  test ! -e elsewhere/linked.json

  mv moved.json elsewhere/linked.json
  test "$("$main" rake y)" = "rake is in cluster 2"
  grep -q rake elsewhere/linked.json
  test -L catalog.json
}

# The script stops at the first check that fails, so that's the last name printed.
check() {
  echo "$1"
  mkdir "$project/$1"
  cd "$project/$1"
  "$1"
}

check the_simulated_copy_is_the_same_program
check each_run_restores_what_the_last_saved
check ignoring_lasts_from_run_to_run
check a_damaged_catalog_is_refused_and_left_alone
check twenty_runs_at_once_each_save_a_number_of_their_own
check one_of_twenty_runs_with_the_same_key_succeeds
check a_moved_catalog_is_not_started_again
check a_link_is_refused_until_it_leads_to_the_catalog
