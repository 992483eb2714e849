#!/bin/bash
# Several surveyors each run as many slow searches as they may, which together is more than the
# server has connections to the database. Another has to be able to save a point in the meantime.
set -e -o pipefail

"$PROGRAM" 2> server.log &
server=$!
trap 'kill $server; wait' EXIT
curl -fs --retry 60 --retry-all-errors --retry-delay 1 "$URL/healthz" > /dev/null

sign_in() {
  curl -fsS "$URL/$1" --json "{\"name\": \"$2\", \"password\": \"a long password\"}" |
    sed 's/.*"token":"\([^"]*\)".*/Authorization: Bearer \1/'
}

crowd=()
for n in $(seq 4); do crowd+=("$(sign_in join "surveyor$n")"); done
bo=$(sign_in join bo)

# A lock on the tags makes a search slow however fast the machine is. It lasts until psql's input
# is closed.
coproc psql -qAt -v ON_ERROR_STOP=1 "$DATABASE_URL"
locker=${COPROC[1]}
trap 'exec {locker}>&-; kill $server; wait' EXIT
echo "begin; lock table tag; select 'locked';" >&"$locker"
read -r _ <&"${COPROC[0]}"

for surveyor in "${crowd[@]}"; do
  for _ in $(seq 4); do curl -s -o /dev/null -H "$surveyor" "$URL/points?filter=tags.any()" & done
done

sleep 1
curl -fsS -o /dev/null --max-time 3 -H "$bo" "$URL/points" \
  --json '{"latitude_e7": 0, "longitude_e7": 0, "project": "quick", "date": "2027-01-07"}'
echo "commit;" >&"$locker"
