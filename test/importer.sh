#!/bin/sh
# Releases the README's example from a project of its own, as a user would. A `proved require` on a
# pub function would make that release prove much of the package again.
set -eu

package=$(pwd)
project=$(mktemp -d)
trap 'rm -rf "$project"' EXIT
cd "$project"

stet new . tool empty
stet add "$package" shop/clusters
sed -n '/^```stet$/,/^```$/p' "$package/README.md" | sed '/^```/d' > src/main.stet
stet release > release.log 2>&1 || { cat release.log; exit 1; }
if grep '^Proved' release.log; then
  echo "the example has no claims, so its release shouldn't have to prove any"
  exit 1
fi

out/main > printed
diff - printed <<END
2 merged into 1
acme/kettle and city/kettle share ean 4006381
city/kettle and bolt/kettle share part KT-200
bolt/kettle split off as 3
END
