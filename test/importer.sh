#!/bin/sh
# Makes a program from README.md's example, and proves it as a fresh machine would. It fails if
# that's slow, if it proves any of the package's claims without a `must` line, or if the program
# doesn't print what README.md shows.
set -eu
. test/support/new_importer.sh

# Prints the block of README.md that's marked with a word.
readme_block() {
  sed -n '/^```'"$1"'$/,/^```$/p' "$package/README.md" | grep -v '^```'
}

readme_block stet > "$scratch/example"
cp "$scratch/example" src/main.stet

# With no cache this takes under 10 seconds, so the limit leaves room for a slow or busy machine.
stet prove --fresh --time-limit 60

stet run > "$scratch/printed"
readme_block output | diff - "$scratch/printed"

# A program that has any claim of its own also proves each `proved require` that it can reach. One
# may be quick today, but it brings in all that its proof relies on, and that grows.
cat >> src/main.stet << 'END'

pub fn doubled(number: u8) -> Int {
  claim result >= number

  2 * Int(number)
}
END

stet prove --time-limit 60 --json > "$scratch/report"
grep -q '"file":"src/main.stet"' "$scratch/report"
if grep -o '"file":"deps/[^"]*","line":[0-9]*,"function":"[^"]*"' "$scratch/report"; then
  echo "An importer has to prove those claims of the package's."
  exit 1
fi

# A `must` line does prove some of them again, and README.md allows that a minute.
{ printf 'must only panic explicitly\n\n'; cat "$scratch/example"; } > src/main.stet
stet prove --fresh --time-limit 60
