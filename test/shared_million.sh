#!/bin/bash
# Shares a million points with a reader, by 1,000 shares, and searches them. It prints the times.
set -e -o pipefail

"$PROGRAM" 2> server.log &
server=$!
trap 'kill $server; wait' EXIT
curl -fs --retry 60 --retry-all-errors --retry-delay 1 "$URL/healthz" > /dev/null

join() {
  curl -fsS "$URL/join" --json "{\"name\": \"$1\", \"password\": \"a long password\"}" |
    sed 's/.*"token":"\([^"]*\)".*/Authorization: Bearer \1/'
}

join ann > /dev/null
bo=$(join bo)

# Ann's points are the same grid as in million.sh, with a project for each row.
psql -q -v ON_ERROR_STOP=1 "$DATABASE_URL" <<'SQL'
insert into point (surveyor_id, id, latitude_e7, longitude_e7, world_x, world_y, project, date, name)
select st_member.id, n + 1, latitude, longitude,
  floor((longitude / 3.6e9::float8 + 0.5) * 2 ^ 32),
  floor((0.5 - asinh(tand(latitude / 1e7::float8)) / 2 / pi()) * 2 ^ 32),
  'project ' || n / 1000, date '2024-01-01' + n / 1000, 'point ' || n
from st_member, generate_series(0, 999999) n,
  lateral (select 515000000 + n / 1000 * 1000 as latitude, 1000 + n % 1000 * 1000 as longitude) grid
where st_member.name = 'ann';
insert into tag select surveyor_id, id, 'tag ' || id % 500 from point;
insert into share (giver_id, reader_id, project)
select giver.id, reader.id, 'project ' || n from st_member giver, st_member reader, generate_series(0, 999) n
where giver.name = 'ann' and reader.name = 'bo';
analyze point, tag;
SQL

# check STATUS ITEMS PATH [CURL'S OPTIONS] expects that status, and that many points or shares.
check() {
  read -r status seconds < <(curl -sS -o reply.json -w '%{http_code} %{time_total}\n' \
    -H "$bo" "$URL$3" "${@:4}")
  items=$({ grep -o '"project"' reply.json || true; } | wc -l)
  echo "$seconds s: $status, $items items: $(echo "${*:3}" | cut -c -100)"
  [ "$status $items" = "$1 $2" ] || { echo "expected $1, $2 items"; head -c 300 reply.json; exit 1; }
}

search() { check 200 "$1" "$2?scope=team" -G --data-urlencode "filter=$3"; }

# What's shared with Bo doesn't count against his quota.
check 201 1 /points \
  --json '{"latitude_e7": 0, "longitude_e7": 0, "project": "own", "date": "2027-01-07", "tags": ["rare"]}'
check 200 1 /points
check 200 1000 /shares
check 200 1 '/points/1000000?surveyor=ann&zoom=24'

check 200 1000 '/points?scope=team&zoom=24'
check 200 1000 "/points?scope=team&after=$(sed 's/.*"next":"\([^"]*\)".*/\1/' reply.json)"
check 200 1000 '/points?scope=team&sort=-name'
search 1000 /points 'project = "project 999"'
search 1000 /points 'date = 2026-01-01'
search 1000 /points 'tags.name = "tag 7"'
search 1 /points 'tags.name = "rare"'
search 1 /points 'surveyor = "bo"'

# tags_on POINTS expects each of Ann's 500 tags to be listed with that count.
tags_on() {
  check 200 0 '/tags?scope=team'
  [ "$(grep -o "\"name\":\"tag [0-9]*\",\"count\":$1}" reply.json | wc -l)" = 500 ]
}

tags_on 2000

check 200 1000 '/tiles/0/0/0/points?scope=team'
check 200 1 '/tiles/1/1/1/points?scope=team'
search 1 /tiles/0/0/0/points 'tags.name = "rare"'
search 1000 /tiles/0/0/0/points 'tags.any()'

# A viewer asks for a screenful of tiles at once, and none may be turned away.
curl -fsS --no-progress-meter --fail-early --parallel --parallel-immediate -o 'tile-#1-#2.json' -H "$bo" \
  "$URL/tiles/18/[131104-131111]/[87126-87133]/points?scope=team&filter=tags.any()"
[ "$(grep -l '"surveyor":"ann"' tile-*.json | wc -l)" = 64 ]

check 204 0 '/shares?from=ann&with=bo&project=project+999' -X DELETE
search 0 /points 'project = "project 999"'
tags_on 1998

# Now nearly all of Ann's tags are private.
psql -q -v ON_ERROR_STOP=1 "$DATABASE_URL" -c "delete from share where project <> 'project 7'"
tags_on 2
