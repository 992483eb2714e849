#!/bin/bash
# Runs two copies of the built server on one database. They take the largest point there can be,
# and then many saves at once, and each copy has to find what both have saved, and know its retries
# and shares.
source "$(dirname "$0")/helpers.sh"
other="http://127.0.0.1:$((PORT + 1))"
for port in "$PORT" $((PORT + 1)); do launch "$port"; done
for port in "$PORT" $((PORT + 1)); do await "$port"; done
join ann bo

# finds POINTS SERVER CALLER PATH [CURL'S OPTIONS] expects that many from that copy.
finds() {
  URL=$2 check 200 "${@:3}"
  expect "points from $2$4" "$(count '"id"')" "$1"
}

# Every character is outside Unicode's first plane and is escaped, so it takes 12 bytes.
pins() { printf '\\ud83d\\udccd%.0s' $(seq "$1"); }
tags=$(for n in $(seq 10 59); do printf '"%s\\ud83d\\ude%s",' "$(pins 99)" "$n"; done)
cat > largest.json <<JSON
{"latitude_e7": -900000000, "longitude_e7": -1800000000, "date": "9999-12-31",
 "project": "$(pins 200)", "name": "$(pins 200)", "tags": [${tags%,}]}
JSON
check 201 ann /points --json @largest.json
finds 1 "$other" ann /tiles/24/0/16777215/points
expect "the largest point's characters" "$(count '📍')" $((200 + 200 + 50 * 99))

# These are in the north-east quarter of the map.
save_many() {
  for n in $(seq 25); do
    URL=$1 check 201 ann /points --json \
      "{\"latitude_e7\": ${n}000000, \"longitude_e7\": $n, \"project\": \"grid\", \"date\": \"2027-01-07\"}"
  done
}

savers=()
for server in "$URL" "$other" "$URL" "$other"; do
  save_many "$server" &
  savers+=($!)
done
for saver in "${savers[@]}"; do wait "$saver"; done

for server in "$URL" "$other"; do
  finds 100 "$server" ann /tiles/1/1/0/points
  finds 100 "$server" ann /points -G --data-urlencode 'filter=project = "grid"'
done

# Each save is sent to both copies, twice, at the same moment. They still save one point each.
for n in $(seq 25); do
  curl -fsS --no-progress-meter --parallel --parallel-immediate -H "$ann" -H "Idempotency-Key: retry-$n" \
    --json '{"latitude_e7": -1, "longitude_e7": 1, "project": "retried", "date": "2027-01-07"}' \
    "$URL/points" "$other/points" "$URL/points" "$other/points" > reply.json
  expect "replies with the next id" "$(count "\"id\":$((101 + n)),")" 4
done
finds 25 "$other" ann /tiles/1/1/1/points

# A share that's given or ended on one copy takes effect on the other at once.
share ann grid bo
finds 100 "$other" bo '/points?scope=team'
check 204 ann '/shares?from=ann&with=bo&project=grid' -X DELETE
finds 0 "$other" bo '/points?scope=team'
