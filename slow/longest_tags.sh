#!/bin/bash
# Lists a million tags of the greatest length, in each scope, both before and after Postgres has
# sampled them. They're 400 MB, and the tests' Postgres refuses to write over 256 MB of temporary
# files. It prints the times, and takes about two minutes. To run it, copy it to test/ and use
# `stet test --scripts --only longest_tags`.
set -e -o pipefail

"$PROGRAM" 2> server.log &
server=$!
trap 'kill $server; wait' EXIT
curl -fs --retry 60 --retry-all-errors --retry-delay 1 "$URL/healthz" > /dev/null

sql() { psql -q -v ON_ERROR_STOP=1 "$DATABASE_URL" -c "$1"; }
join() {
  curl -fsS "$URL/join" --json "{\"name\": \"$1\", \"password\": \"a long password\"}" |
    sed 's/.*"token":"\([^"]*\)".*/Authorization: Bearer \1/'
}

ann=$(join ann)
bo=$(join bo)
curl -fsS -o /dev/null -H "$ann" "$URL/shares" --json '{"project": "Thames", "with": "bo"}'

# The last sample sees just Bo's point.
curl -fsS -o /dev/null -H "$bo" "$URL/points" \
  --json '{"latitude_e7": 0, "longitude_e7": 0, "project": "own", "date": "2027-01-07", "tags": ["📎"]}'
sql "alter table point set (autovacuum_enabled = off); alter table tag set (autovacuum_enabled = off)"
sql "analyze point, tag"

# The tags differ only in their last six characters, and aren't in the order of their points. With that
# sample, Postgres would read all of Ann's points to check each tag's, so the check is put back after.
sql "
  alter table tag drop constraint tag_surveyor_id_point_id_fkey;
  insert into point (surveyor_id, id, latitude_e7, longitude_e7, world_x, world_y, project, date, name)
  select id, n, 0, 0, 2 ^ 31, 2 ^ 31, 'Thames', '2027-01-07', ''
  from st_member, generate_series(1, 1000000) n where name = 'ann';
  insert into tag select surveyor_id, id, repeat('📍', 94) || lpad((id * 7919 % 1000000)::text, 6, '0')
  from point where project = 'Thames';
  alter table tag add foreign key (surveyor_id, point_id) references point (surveyor_id, id)
    on delete cascade not valid"

# check CALLER SCOPE expects the first two pages to have the first 2,000 tags, each on `count` points.
count=1
check() {
  after=
  for first in 0 1000; do
    curl -fsS -o reply.json -w "%{time_total} s: $1, $2\n" -H "${!1}" "$URL/tags?scope=$2&after=$after"
    [ "$(grep -o "[0-9]*\",\"count\":$count}" reply.json | cut -c -6)" = "$(seq -f %06g $first $((first + 999)))" ]
    after=$(sed 's/.*"next":"\([^"]*\)".*/\1/' reply.json)
  done
}

check_all() { check ann mine; check ann team; check bo team; }

check_all
sql "analyze point, tag"
check_all

# Now there are 2,000 tags on 500 points each, though the sample says that they all differ.
sql "update tag set name = repeat('📍', 94) || lpad((point_id % 2000)::text, 6, '0') where name <> '📎'"
count=500
check_all
