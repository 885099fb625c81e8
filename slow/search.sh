#!/bin/sh
# Runs the request search of src/main.tests with every seed, which is too slow for the gate. Run it
# after changing a route or a rule. It works on a copy, since the gate runs every .tests file here.
set -eu
copy=$(mktemp -d)
trap 'rm -rf "$copy"' EXIT
cd "$(dirname "$0")/.."
cp -R package.stet saved src "$copy"
cd "$copy"

grep -q '(seed: GateSeed)' src/main.tests
sed -e '/^type GateSeed/s/ where .*//' src/main.tests > every_seed
mv every_seed src/main.tests
stet test --thorough --only "no request breaks"
