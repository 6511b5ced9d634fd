#!/bin/sh
# Tests the output and exit codes of the built program, $PROGRAM.
set -eu

scratch=$(mktemp -d)
trap 'rm -rf "$scratch"' EXIT
cd "$scratch"

# Quotes the UK cover for the months $1 to $2, and expects the exit code $3 and the text $4.
check() {
  cat > request.json <<END
{"licensee": "Mode",
 "uses": [{"territories": ["UK"], "media": ["cover"], "from": "$1", "through": "$2"}]}
END
  code=0
  "$PROGRAM" shoot.json request.json > out 2>&1 || code=$?
  if [ "$code" != "$3" ] || ! grep -qF -- "$4" out; then
    echo "expected exit code $3 and '$4', but got $code: $(cat out)"
    exit 1
  fi
}

cat > shoot.json <<END
{"territories": ["UK"], "media": ["cover"], "licensees": ["Mode", "Rival"],
 "rate_tables": {"usual": [{"territories": ["UK"], "media": ["cover"], "monthly": 100}]},
 "contributors": {"Ines": {"role": "photographer", "rate_table": "usual"}},
 "agreements": [
   {"title": "Commission", "contributor": "Ines", "licensee": "Mode",
    "uses": [{"territories": ["UK"], "media": ["cover"], "from": "2027-03", "through": "2027-03"}]},
   {"title": "Buyout", "contributor": "Ines", "licensee": "Rival", "exclusive": true,
    "uses": [{"territories": ["UK"], "media": ["cover"], "from": "2028-01", "through": "perpetual"}]}
 ]}
END

check 2027-01 2027-12 0 'Total: 1,100.00'
check 2027-01 2028-01 1 'Rival has an exclusive right'
check 2027-12 2027-01 2 'before it starts'

# A quote that couldn't be written mustn't look like one that was.
check 2027-01 2027-01 0 'Total: 100.00'
code=0
"$PROGRAM" shoot.json request.json 1< /dev/null 2> out || code=$?
if [ "$code" != 3 ] || ! grep -qF 'output was lost' out; then
  echo "expected exit code 3 for output that can't be written, but got $code: $(cat out)"
  exit 1
fi
