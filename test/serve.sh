#!/bin/bash
# Runs two copies of the built server on one database. They take the largest point there can be,
# and then many saves at once, and each copy has to find what both have saved, and know its retries
# and shares.
set -e -o pipefail

other="http://127.0.0.1:$((PORT + 1))"
"$PROGRAM" 2> first.log &
first=$!
PORT=$((PORT + 1)) "$PROGRAM" 2> second.log &
second=$!
trap 'kill $first $second; wait' EXIT

for server in "$URL" "$other"; do
  curl -fs --retry 60 --retry-all-errors --retry-delay 1 "$server/healthz" > /dev/null
done

token=$(curl -fsS "$URL/join" --json '{"name": "ann", "password": "a long password"}' |
  sed 's/.*"token":"\([^"]*\)".*/\1/')
as_ann() { curl -fsS -H "Authorization: Bearer $token" "$@"; }
expect() { [ "$2" = "$3" ] || { echo "$1: got $2, and not $3" >&2; exit 1; }; }
count() { grep -o "$1" | wc -l; }

# Every character is outside Unicode's first plane and is escaped, so it takes 12 bytes.
pins() { printf '\\ud83d\\udccd%.0s' $(seq "$1"); }
tags=$(for n in $(seq 10 59); do printf '"%s\\ud83d\\ude%s",' "$(pins 99)" "$n"; done)
cat > largest.json <<JSON
{"latitude_e7": -900000000, "longitude_e7": -1800000000, "date": "9999-12-31",
 "project": "$(pins 200)", "name": "$(pins 200)", "tags": [${tags%,}]}
JSON
as_ann "$URL/points" --json @largest.json > /dev/null
expect "the largest point's characters" \
  "$(as_ann "$other/tiles/24/0/16777215/points" | count '📍')" $((200 + 200 + 50 * 99))

# These are in the north-east quarter of the map.
save_many() {
  for n in $(seq 25); do
    as_ann "$1/points" --json \
      "{\"latitude_e7\": ${n}000000, \"longitude_e7\": $n, \"project\": \"grid\", \"date\": \"2027-01-07\"}"
  done > /dev/null
}

savers=()
for server in "$URL" "$other" "$URL" "$other"; do
  save_many "$server" &
  savers+=($!)
done
for saver in "${savers[@]}"; do wait "$saver"; done

for server in "$URL" "$other"; do
  expect "points in the tile" "$(as_ann "$server/tiles/1/1/0/points" | count '"id"')" 100
  expect "points in the project" \
    "$(as_ann -G "$server/points" --data-urlencode 'filter=project = "grid"' | count '"id"')" 100
done

# Each save is sent to both copies, twice, at the same moment. They still save one point each.
for n in $(seq 25); do
  as_ann --no-progress-meter --parallel --parallel-immediate -H "Idempotency-Key: retry-$n" \
    --json '{"latitude_e7": -1, "longitude_e7": 1, "project": "retried", "date": "2027-01-07"}' \
    "$URL/points" "$other/points" "$URL/points" "$other/points" > replies.json
  expect "replies with the next id" "$(count "\"id\":$((101 + n))," < replies.json)" 4
done
expect "points that were retried" "$(as_ann "$other/tiles/1/1/1/points" | count '"id"')" 25

# A share that's given or ended on one copy takes effect on the other at once.
bo=$(curl -fsS "$URL/join" --json '{"name": "bo", "password": "a long password"}' |
  sed 's/.*"token":"\([^"]*\)".*/Authorization: Bearer \1/')
seen_by_bo() { curl -fsS -H "$bo" "$other/points?scope=team" | { count '"id"' || true; }; }
as_ann "$URL/shares" --json '{"project": "grid", "with": "bo"}' > /dev/null
expect "points that are shared" "$(seen_by_bo)" 100
as_ann -X DELETE "$URL/shares?from=ann&with=bo&project=grid"
expect "points after the share has ended" "$(seen_by_bo)" 0
