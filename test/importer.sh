#!/bin/sh
# Makes a program from README.md's example, adds this package as README.md says, and proves the
# program as a fresh machine would. It fails if that's slow, or proves any of the package's claims.
set -eu

package=$PWD
scratch=$(mktemp -d)
trap 'rm -rf "$scratch"' EXIT

stet new "$scratch/app" tool empty > /dev/null
cd "$scratch/app"
sed -n '/^```stet$/,/^```$/p' "$package/README.md" | grep -v '^```' > src/main.stet
stet add "$package" tools/landmark

# With no cache this takes under 10 seconds, so the limit leaves room for a slow or busy machine.
stet prove --fresh --time-limit 60

# One claim may be quick today, but it brings in all that its proof relies on, and that grows.
report=$(stet prove --json)
case $report in
  *'"all_claims":[]'*) ;;
  *)
    stet prove -v
    echo "An importer has to prove those. Is there a 'proved require' on a pub function?"
    exit 1
    ;;
esac
