#!/bin/sh
# Adds the library to a new program, as README.md says to, and runs the demo there.
set -eu

library=$(cd "$(dirname "$0")/.." && pwd)
scratch=$(mktemp -d)
trap 'rm -rf "$scratch"' EXIT
cd "$scratch"

stet new caller tool empty
cd caller
stet add "$library" art/photo_license
sed 's|^import photo_license|import art/photo_license|' "$library/examples/demo.stet" > src/main.stet
stet run > ../printed

diff - ../printed <<END
Ines (photographer): top-up 540.00
  needed  UK  online  2027-03 to 2028-02  12 x 45.00  540.00

Total: 540.00
Permission is still needed from: Ines

Ines (photographer): top-up 0.00
  held  UK  online  2027-03 to 2028-02

Total: 0.00
No further permission is needed.

Ines (photographer): top-up 400.00
  held  UK  online  2027-03 to 2028-02
  needed  Web year, 2027-03 to 2028-02: 12/24 of 800.00 = 400.00

Total: 400.00
Permission is still needed from: Ines

END
