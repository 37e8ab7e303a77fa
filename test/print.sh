#!/bin/sh
# Prints each table of a 5 km pit with 2,000 layers, temperatures and samples.
set -eu

# A sample reaches from its layer's top down to $1 cm below that, or to the floor.
write_pit() {
  awk -v reach="$1" '
    function span(top, bottom) {
      if (bottom > 500000) bottom = 500000
      return "\"span\": {\"top_depth_cm\": " top ", \"bottom_depth_cm\": " bottom "}"
    }
    BEGIN {
      for (i = 0; i < 2000; i++) {
        comma = i ? "," : ""
        top = i * 250
        layers = layers comma "{" span(top, top + 250) ", \"snow\": {\"grain\": \"rounded\"}}"
        temps = temps comma "{\"depth_cm\": " top ", \"celsius\": -" (i % 2 * 30) "}"
        samples = samples comma "{" span(top, top + reach) ", \"volume_cm3\": 100, \"mass_g\": 40}"
      }
      print "{\"pit\": {\"depth_cm\": 500000, \"layers\": [" layers "],"
      print "\"temperatures\": [" temps "], \"samples\": [" samples "]}}"
    }' > pit.json
}

fail() {
  echo "$1" >&2
  exit 1
}

# check SECONDS ROWS LAST_ROW OPTION...
check() {
  seconds=$1 rows=$2 last_row=$3
  shift 3
  timeout "$seconds" "$PROGRAM" "$@" pit.json > table.csv || fail "$*: it exited with $?"
  [ "$(wc -l < table.csv)" -eq $((1 + rows)) ] || fail "$*: it doesn't have $rows rows"
  [ "$(tail -n 1 table.csv)" = "$last_row" ] || fail "$*: it ends with $(tail -n 1 table.csv)"
  rm table.csv

  code=0
  "$PROGRAM" "$@" pit.json > /dev/full 2> error.txt || code=$?
  [ $code -eq 1 ] && grep -q "disk is full" error.txt || fail "$*: a full disk wasn't reported"
}

write_pit 10
cp pit.json before.json
check 10 2000 2000,499750,500000,RG,,,,400.0,10,0,240,0,1000 --csv layers
check 10 50000 499990,500000,,,400.0,0,0,10,0,40 --csv grid
check 10 2000 499750,-30.00,, --csv temps
check 10 2000 499750,499760,100,40,400.0,2000 --csv samples
check 120 5000000 0.1,0,,,400.0,0,0,0.1,0,0.4 --csv grid --step 0.1 --from floor
cmp pit.json before.json

# Now the samples all overlap, and all but the last are mixed.
write_pit 500000
check 10 2000 2000,499750,500000,RG,,,,400.0,250,250,0,0,1000 --csv layers
check 10 50000 499990,500000,,,400.0,10,10,0,0,40 --csv grid

# This table is so short that nothing is written until the program ends.
check 10 1 0,500000,0.0,yes,400.0,500000,500000,0,0,2000000 --csv grid --step 500000

# A reader that stops early ends the program quietly.
echo '{"pit": {"depth_cm": 500000,
  "layers": [{"span": {"top_depth_cm": 0, "bottom_depth_cm": 500000}}]}}' > pit.json
{
  code=0
  "$PROGRAM" --csv grid --step 0.1 pit.json 2> error.txt || code=$?
  echo $code > code.txt
} | head -1 > table.csv
columns=celsius,steep,density_kg_m3,sampled_cm,mixed_cm,inferred_cm,unknown_cm,water_mm
[ "$(cat table.csv)" = "top_depth_cm,bottom_depth_cm,$columns" ] || fail "head didn't get the header"
[ "$(cat code.txt)" -eq 141 ] || fail "after head, it exited with $(cat code.txt)"
[ ! -s error.txt ] || fail "after head, it said $(cat error.txt)"
