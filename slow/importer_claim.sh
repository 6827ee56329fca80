#!/bin/sh
# Checks that a program which imports the package can prove a claim of its own from the package's.
# That proves most of the package again, which takes a few minutes.
set -e
package=$PWD
folder=$(mktemp -d)
trap 'rm -rf "$folder"' EXIT
stet new "$folder/importer" tool empty
cd "$folder/importer"
stet add "$package" local/reachability
rm -f src/main.tests
cat > src/main.stet <<'STET'
import local/reachability { Index }

fn follows(take index: Index, from: Int, to: Int) -> Bool {
  claim if succeeds { result }

  index.add_edge(from, to)
  index.reaches(from, to) and index.path(from, to) is not none
}

fn main() { Console.print("{follows(Index.build(4, [(0, 1)]), 1, 3)}") }
STET
stet prove --thorough "$@"
