#!/bin/bash
# Several surveyors each run as many slow searches as they may, which together is more than the
# server has connections to the database. Every route but the lists of points and tags has
# to answer in the meantime, with the usual pool of connections and with a small one.
set -e -o pipefail

small="http://127.0.0.1:$((PORT + 1))"
"$PROGRAM" 2> usual.log &
servers=($!)
PORT=$((PORT + 1)) SQL_POOL=4 "$PROGRAM" 2> small.log &
servers+=($!)
trap 'kill ${servers[@]}; wait' EXIT

for server in "$URL" "$small"; do
  curl -fs --retry 60 --retry-all-errors --retry-delay 1 "$server/healthz" > /dev/null
done

credentials() { echo "{\"name\": \"$1\", \"password\": \"a long password\"}"; }
header() { sed 's/.*"token":"\([^"]*\)".*/Authorization: Bearer \1/'; }

crowd=()
for n in $(seq 6); do crowd+=("$(curl -fsS "$URL/join" --json "$(credentials "crowd$n")" | header)"); done

# A lock on the tags makes a search slow however fast the machine is. It lasts until psql's input
# is closed.
coproc psql -qAt -v ON_ERROR_STOP=1 "$DATABASE_URL"
locker=${COPROC[1]}
trap 'exec {locker}>&-; kill ${servers[@]}; wait' EXIT
echo "begin; lock table tag; select 'locked';" >&"$locker"
read -r _ <&"${COPROC[0]}"

# check STATUS PATH [CURL'S OPTIONS] expects that status well before a search would time out.
check() {
  status=$(curl -s -o reply.json -w '%{http_code}' --max-time 4 "$server$2" "${@:3}" || true)
  [ "$status" = "$1" ] || { echo "$server$2 got $status, and not $1" >&2; exit 1; }
}

for server in "$URL" "$small"; do
  for surveyor in "${crowd[@]}"; do
    for list in points points tiles/0/0/0/points tiles/1/0/0/points; do
      curl -s -o /dev/null -H "$surveyor" "$server/$list?filter=tags.any()" &
    done
  done
  sleep 1

  check 200 /join --json "$(credentials "bo${server##*:}")"
  check 200 /login --json "$(credentials "bo${server##*:}")"
  bo=$(header < reply.json)
  check 201 /points -H "$bo" \
    --json '{"latitude_e7": 0, "longitude_e7": 0, "project": "quick", "date": "2027-01-07"}'

  # These ask for a point that isn't there, since its tags would be locked.
  check 404 /points/2 -H "$bo"
  check 404 /points/2 -H "$bo" -X DELETE
  check 204 /logout -H "$bo" -X POST
done

echo "commit;" >&"$locker"
