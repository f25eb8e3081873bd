#!/bin/sh
# Adds the package to a new project, and proves and runs README.md's examples there. Then
# checks that the project can't call the planner's helpers.
#
# A program that imports the package proves its `proved require` lines again, without proofs/found.
# That can fail even though the package's own proofs pass.
set -eu

package=$PWD
scratch=$(mktemp -d)
trap 'rm -rf "$scratch"' EXIT

# Prints the README's nth code block in this language.
block() {
  awk -v start="\`\`\`$1" -v nth="$2" \
    '/^```$/ { on = 0 } on { print } $0 == start { on = (++seen == nth) }' "$package/README.md"
}

stet new "$scratch/user" tool empty
cd "$scratch/user"
stet add "$package" local/lotsize

for nth in $(seq "$(grep -c '^```stet$' "$package/README.md")"); do
  block stet "$nth" > src/main.stet
  stet prove
  stet run src/main.stet > "$scratch/printed"
  block text "$nth" | diff - "$scratch/printed"
done

for call in 'expiry(0)' 'price_for(1)' 'fault()'; do
  cat > src/main.stet <<END
import local/lotsize { Problem }

fn main() { _ = Problem { demand: [1], order_cost: 1, holding_cost: 1 }.$call }
END
  if stet check > "$scratch/checked" 2>&1; then
    echo "a user can call Problem.$call" >&2
    exit 1
  fi
  grep -q "not-public: .*${call%(*}" "$scratch/checked"
done
