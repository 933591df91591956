# Makes an empty project that has added the package, as a user would, and moves into it. Each of the
# scripts that try the README's examples reads this first, so each has a project of its own.

package=$(pwd)
project=$(mktemp -d)
trap 'rm -rf "$project"' EXIT
cd "$project"

stet new . tool empty
stet add "$package" shop/clusters

# Prints the program that's under this heading of the README, and fails unless there's just one.
example() {
  awk -v heading="## $1" '
    /^## /     { is_wanted = $0 == heading }
    /^```$/    { is_inside = 0 }
    is_inside  { print }
    /^```stet$/ && is_wanted { is_inside = 1; found++ }
    END {
      if (found != 1) { print "README.md needs one example under " heading > "/dev/stderr"; exit 1 }
    }
  ' "$package/README.md"
}

# Releases that program as out/main. A `proved require` on a pub function would make the release
# prove much of the package again.
release_example() {
  example "$1" > src/main.stet
  stet needs src/main.stet --fix
  stet release > release.log 2>&1 || { cat release.log; exit 1; }
  if grep '^Proved' release.log; then
    echo "the example has no claims, so its release shouldn't have to prove any"
    exit 1
  fi
}
