#!/bin/bash
# Searches points that were saved after Postgres last sampled the tables, as a day's upload is. It
# guesses that there's just one of them, and a plan that relied on that would take minutes.
set -e -o pipefail

"$PROGRAM" 2> server.log &
server=$!
trap 'kill $server; wait' EXIT
curl -fs --retry 60 --retry-all-errors --retry-delay 1 "$URL/healthz" > /dev/null

sql() { psql -q -v ON_ERROR_STOP=1 "$DATABASE_URL" -c "$1"; }

surveyors=(newcomer beginner veteran)
declare -A tokens
for name in "${surveyors[@]}" reader; do
  tokens[$name]=$(curl -fsS "$URL/join" --json "{\"name\": \"$name\", \"password\": \"a long password\"}" |
    sed 's/.*"token":"\([^"]*\)".*/\1/')
done

# upload SURVEYOR FIRST_ID LAST_ID DAY saves points at 0°, 0°. DAY is their project and one of their
# tags, and each also has the tag "DAY 0" if its id is even, or else "DAY 1".
upload() {
  sql "
    with saved as (
      insert into point (surveyor_id, id, latitude_e7, longitude_e7, world_x, world_y, project, date, name)
      select id, n, 0, 0, 2 ^ 31, 2 ^ 31, '$4', '2027-01-07', ''
      from st_member, generate_series($2, $3) n where name = '$1'
      returning surveyor_id, id)
    insert into tag select surveyor_id, id, unnest(array['$4', '$4 ' || id % 2]) from saved"
}

# Postgres samples a table again once a tenth of it has changed, which in a large one is seldom.
sql "alter table point set (autovacuum_enabled = off); alter table tag set (autovacuum_enabled = off)"

# At the last sample the surveyors had no points, a few and many. Then each uploads a new project.
upload beginner 1 10 old
upload veteran 1 10000 old
sql "analyze point, tag"
for name in "${surveyors[@]}"; do upload "$name" 20001 40000 new; done

# check SURVEYOR PATH FILTER SORT IDS expects the first page to have just those ids, in that order.
failures=0
check() {
  status=$(curl -sS -o reply.json -w '%{http_code}' -H "Authorization: Bearer ${tokens[$1]}" \
    -G "$URL$2" --data-urlencode "filter=$3" --data-urlencode "sort=$4")
  ids=$({ grep -o '"id":[0-9]*' reply.json || true; } | cut -d : -f 2)
  if [ "$status" != 200 ] || [ "$ids" != "$5" ]; then
    echo "$1 got $status and the wrong points from $2, with the filter '$3' and the sort '$4'"
    failures=$((failures + 1))
  fi
}

check newcomer /points 'not tags.name = "new"' '' ''

# Each way to ask about tags has to get its answer from both lists, for each surveyor, and for a
# reader who has been given just that surveyor's new project.
all=$(seq 20001 21000)
odd=$(seq 20001 2 22000)
even=$(seq 20002 2 22000)
for name in "${surveyors[@]}"; do
  sql "truncate share"
  curl -fsS -o /dev/null -H "Authorization: Bearer ${tokens[$name]}" "$URL/shares" \
    --json '{"project": "new", "with": "reader"}'

  for asked in "$name mine" "$name team" "reader team"; do
    read -r caller scope <<< "$asked"
    curl -fsS -o reply.json -H "Authorization: Bearer ${tokens[$caller]}" "$URL/tags?scope=$scope"
    grep -qF '[{"name":"new","count":20000},{"name":"new 0","count":10000},{"name":"new 1","count":10000}' reply.json
  done
  [ "$(grep -o '"name"' reply.json | wc -l)" = 3 ]  # The reader gets none of the old project's.

  for path in {/points,/tiles/1/1/1/points}'?scope='{mine,team}; do
    if [[ $path = *team ]]; then caller=reader; else caller=$name; fi
    in_project() { check "$caller" "$path" "project = \"new\" and ($1)" "$2" "$3"; }

    in_project 'tags.name = "new 1"' -id "$(seq 39999 -2 38001)"
    in_project 'tags.name = "new 0" and tags.name = "new 1"' '' ''
    in_project 'tags.name in ("new 0", "other")' name "$even"
    in_project 'tags.name contains "other"' '' ''
    in_project 'not tags.name = "new"' '' ''
    in_project 'not tags.any()' '' ''
    in_project 'id = 20007 or tags.name like "%other"' '' 20007
    in_project 'tags.name = project' date "$all"
    in_project 'not tags.name != project' '' ''
    in_project true -tags.name,id "$odd"
  done
done

[ $failures = 0 ]
