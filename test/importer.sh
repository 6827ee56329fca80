#!/bin/sh
# Checks that the README's example runs as shown, and can be proved without proving the package
# again.
set -e
package=$PWD
folder=$(mktemp -d)
trap 'rm -rf "$folder"' EXIT
stet new "$folder/importer" tool empty
cd "$folder/importer"
stet add "$package" local/reachability
rm -f src/main.tests
sed -n '/^```stet$/,/^```$/p' "$package/README.md" | grep -v '^```' > src/main.stet

test "$(stet run src/main.stet)" = "true false
[0, 1, 2, 3]
false"
stet prove -v > proved.txt
cat proved.txt
if grep -q -e '^Proved' -e 'deps/' proved.txt; then exit 1; fi
