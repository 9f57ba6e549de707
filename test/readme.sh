#!/bin/sh
# Runs README.md's first example as a new user would, in a project that adds this package.
set -eu
package=$PWD
app=$(mktemp -d)
trap 'rm -rf "$app"' EXIT

first_block() {
  awk -v fence="\`\`\`$1" '$0 == fence { is_inside = 1; next } is_inside && /^```/ { exit } is_inside' \
    "$package/README.md"
}

cd "$app"
stet new . tool empty
first_block stet > src/main.stet
stet add "$package" local/provisional
stet needs --fix

stet run > printed
first_block text | diff - printed

# The second run carries on from the first's snapshot, so it has a new key, and sends nothing twice.
stet run > printed
first_block text | sed 's/?1/?2/; s/1001/1002/' | diff - printed
