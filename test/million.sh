#!/bin/bash
# Fills an account to its quota, and sends each route its largest request. It prints their times.
set -e -o pipefail

"$PROGRAM" 2> server.log &
server=$!
trap 'kill $server; wait' EXIT
curl -fs --retry 60 --retry-all-errors --retry-delay 1 "$URL/healthz" > /dev/null

token=$(curl -fsS "$URL/join" --json '{"name": "ann", "password": "a long password"}' |
  sed 's/.*"token":"\([^"]*\)".*/\1/')

# This leaves room for one more. The points are a grid near London, 0.0001° apart, and floats are
# close enough for their pixels.
psql -q -v ON_ERROR_STOP=1 "$DATABASE_URL" <<'SQL'
insert into point (surveyor_id, id, latitude_e7, longitude_e7, world_x, world_y, project, date, name)
select st_member.id, n, latitude, longitude,
  floor((longitude / 3.6e9::float8 + 0.5) * 2 ^ 32),
  floor((0.5 - asinh(tand(latitude / 1e7::float8)) / 2 / pi()) * 2 ^ 32),
  'project ' || n / 10000, date '2024-01-01' + n / 1000, 'point ' || n
from st_member, generate_series(1, 999999) n,
  lateral (select 515000000 + n / 1000 * 1000 as latitude, 1000 + n % 1000 * 1000 as longitude) grid;
insert into tag select surveyor_id, id, 'tag ' || id % 500 from point;
insert into save_key (surveyor_id, key_hash, point_hash, point_id)
select surveyor_id, sha256(('key ' || id)::bytea), sha256(name::bytea), id from point;
analyze point, tag;
SQL

# check STATUS POINTS PATH [CURL'S OPTIONS] expects that status, and that many points in the reply.
check() {
  read -r status seconds < <(curl -sS -o reply.json -w '%{http_code} %{time_total}\n' \
    -H "Authorization: Bearer $token" "$URL$3" "${@:4}")
  points=$({ grep -o '"id"' reply.json || true; } | wc -l)
  echo "$seconds s: $status, $points points: $(echo "${*:3}" | cut -c -100)"
  [ "$status $points" = "$1 $2" ] || { echo "expected $1, $2 points"; head -c 300 reply.json; exit 1; }
}

search() { check "$1" "$2" "$3" -G --data-urlencode "filter=$4"; }

point='{"latitude_e7": 0, "longitude_e7": 0, "project": "last", "date": "2027-01-07", "tags": ["rare"]}'
check 201 1 /points -H 'Idempotency-Key: last' --json "$point"
check 409 0 /points --json "$point"
check 201 1 /points -H 'Idempotency-Key: last' --json "$point"
check 200 1 '/points/1000000?zoom=24'

check 200 1000 '/points?zoom=24'
check 200 1000 '/points?zoom=24&sort=-name'
check 200 1000 '/points?sort=-tags.name'
search 200 1000 /points 'project = "project 99"'
search 200 1000 /points 'date = 2026-01-01'
search 200 1000 /points 'tags.name = "tag 7"'
search 200 1 /points 'tags.name = "rare"'
search 200 0 /points 'name contains "nothing"'

# Of the 501 tags, only "tag 0" and "rare" are on fewer than 2,000 points.
for scope in mine team; do
  check 200 0 "/tags?scope=$scope"
  [ "$(grep -o '"count":2000}' reply.json | wc -l)" = 499 ]
  grep -qF '[{"name":"rare","count":1},{"name":"tag 0","count":1999},' reply.json
done

check 200 1000 /tiles/0/0/0/points
check 200 1000 /tiles/12/2048/1361/points
check 200 1 /tiles/1/1/1/points
check 200 0 /tiles/1/0/0/points
check 200 1 /tiles/24/8388608/8388608/points
search 200 1 /tiles/0/0/0/points 'tags.name = "rare"'

# A viewer asks for a screenful of tiles at once. None may read all of the account's tags, or the
# last ones would be turned away.
curl -fsS --no-progress-meter --fail-early --parallel --parallel-immediate -o 'tile-#1-#2.json' \
  -H "Authorization: Bearer $token" "$URL/tiles/18/[131104-131111]/[87126-87133]/points?filter=tags.any()"
[ "$(grep -l '"id"' tile-*.json | wc -l)" = 64 ]

check 204 0 /points/1 -X DELETE -H 'Idempotency-Key: room'
check 409 0 /points -H 'Idempotency-Key: key 1' --json "$point"
check 201 1 /points --json "$point"
