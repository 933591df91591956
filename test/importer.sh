#!/bin/sh
# Releases the README's examples from a project that imports the package, and checks what they
# print. The saving example keeps a file, so it has saving.sh to itself.
set -eu
. test/lib/project.sh

# Takes an example's heading, and reads what it has to print.
prints() {
  release_example "$1" < /dev/null
  out/main < /dev/null > printed
  diff - printed
}

prints "Getting started" <<END
2 merged into 1
acme/kettle and city/kettle share ean 4006381
city/kettle and bolt/kettle share part KT-200
bolt/kettle split off as 3
END

prints "Ignoring an identifier" <<END
bolt/rake split off as 2
2 merged into 1
END

prints "A first load" <<END
bolt/rake is in cluster 2
END
