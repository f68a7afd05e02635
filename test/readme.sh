#!/bin/sh
# Runs README.md's examples as they're shown, in a new project that adds the package.
set -eu
package=$PWD
folder=$(mktemp -d)
trap 'rm -rf "$folder"' EXIT

cd "$folder"
stet new reader tool empty
cd reader
stet add "$package" local/approx
sed -n '/^```stet$/,/^```$/p' "$package/README.md" | grep -v '^```' > src/examples.stet
stet test src/examples.stet
