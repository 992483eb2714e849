#!/bin/bash
# Searches a million shared points that have several tags each, and lists those. It prints the times,
# and takes about two minutes. To run it, copy it to test/ and use
# `stet test --scripts --only many_tags`.
set -e -o pipefail

"$PROGRAM" 2> server.log &
server=$!
trap 'kill $server; wait' EXIT
curl -fs --retry 60 --retry-all-errors --retry-delay 1 "$URL/healthz" > /dev/null

sql() { psql -q -v ON_ERROR_STOP=1 "$DATABASE_URL" -c "$1"; }
join() {
  curl -fsS "$URL/join" --json "{\"name\": \"$1\", \"password\": \"a long password\"}" |
    sed 's/.*"token":"\([^"]*\)".*/Authorization: Bearer \1/'
}

ed=$(join ed)
fay=$(join fay)
for n in $(seq 0 9); do
  curl -fsS -o /dev/null -H "$ed" "$URL/shares" --json "{\"project\": \"project $n\", \"with\": \"fay\"}"
done

# add_kinds FIRST LAST gives every point a tag of each of those kinds.
add_kinds() {
  sql "
    insert into tag select surveyor_id, id, 'kind ' || kind || ' value ' || id % 100
    from point, generate_series($1, $2) kind;
    analyze point, tag"
}

sql "
  insert into point (surveyor_id, id, latitude_e7, longitude_e7, world_x, world_y, project, date, name)
  select id, n, 515007292, -1246254, 2145996809, 1428314101, 'project ' || n % 10, '2027-01-08',
    case n when 999999 then 'Bridge pier' else 'point ' || n end
  from st_member, generate_series(1, 1000000) n where name = 'ed';
  insert into tag select id, n, tag
  from st_member, (values (7, 'bridge'), (7, 'wall'), (500000, 'old kerb')) rare (n, tag)
  where name = 'ed'"
add_kinds 1 3

# ask CALLER PATH [CURL'S OPTIONS] has to be answered well inside the 10 s.
ask() {
  curl -fsS --max-time 6 -o reply.json -w "%{time_total} s: $1, ${2:0:40}\n" -H "${!1}" "$URL$2" "${@:3}"
}

# search CALLER SCOPE FILTER IDS expects just those points, in both lists.
search() {
  for list in /points /tiles/0/0/0/points; do
    ask "$1" "$list?scope=$2" -G --data-urlencode "filter=$3"
    found=$({ grep -o '"id":[0-9]*' reply.json || true; } | cut -d : -f 2 | paste -s -d ' ')
    [ "$found" = "$4" ] || { echo "got $found, and not $4, for $3" >&2; exit 1; }
  done
}

search_both() { search ed mine "$@"; search fay team "$@"; }
in_tags() { echo "tags.name contains '$1' or tags.name contains '$2' or tags.name contains '$3'"; }
anywhere() { echo "name contains '$1' or project contains '$1' or tags.name contains '$1'"; }

search_both "$(in_tags bridge wall kerb)" '7 500000'
search_both "$(anywhere bridge) or $(anywhere wall)" '7 999999'
search_both "$(in_tags gate weir stile)" ''
search_both "$(anywhere gate) or $(anywhere weir)" ''

# first_tags VALUE... expects Fay's first page to have "bridge", and then those values of kind 1.
first_tags() {
  ask fay '/tags?scope=team&limit=10'
  kinds=$(printf ',{"name":"kind 1 value %s","count":10000}' "$@")
  grep -qF '{"items":[{"name":"bridge","count":1}'"$kinds"'],"next":' reply.json
}

add_kinds 4 8
first_tags 0 1 10 11 12 13 14 15 16
ask fay "/tags?scope=team&limit=10&after=$(sed 's/.*"next":"\([^"]*\)".*/\1/' reply.json)"
grep -qF '{"items":[{"name":"kind 1 value 17",' reply.json

curl -fsS -H "$ed" -X DELETE "$URL/shares?from=ed&with=fay&project=project+0"
first_tags 1 11 12 13 14 15 16 17 18
search fay team "$(in_tags bridge wall kerb)" 7
