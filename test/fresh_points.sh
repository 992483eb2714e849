#!/bin/bash
# Searches points that were saved after Postgres last sampled the tables, as a day's upload is. It
# guesses that there's just one of them, and a plan that relied on that would take minutes.
source "$(dirname "$0")/helpers.sh"
start_server
surveyors=(newcomer beginner veteran)
join "${surveyors[@]}" reader

# upload SURVEYOR FIRST_ID LAST_ID DAY saves points at 0°, 0°. DAY is their project and one of their
# tags, and each also has the tag "DAY 0" if its id is even, or else "DAY 1".
upload() {
  add_points "$1" "$2" "$3" "'$4'"
  sql "
    insert into tag select id, n, unnest(array['$4', '$4 ' || n % 2])
    from st_member, generate_series($2, $3) n where name = '$1'"
}

# Postgres samples a table again once a tenth of it has changed, which in a large one is seldom.
stop_sampling

# At the last sample the surveyors had no points, a few and many. Then each uploads a new project.
upload beginner 1 10 old
upload veteran 1 10000 old
sql "analyze point, tag"
for name in "${surveyors[@]}"; do upload "$name" 20001 40000 new; done

# search CALLER PATH FILTER SORT IDS expects the first page to have just those ids, in that order.
failures=0
search() {
  send "$1" "$2" -G --data-urlencode "filter=$3" --data-urlencode "sort=$4"
  if [ "$status" != 200 ] || [ "$(ids)" != "$5" ]; then
    echo "$1 got $status and the wrong points from $2, with the filter '$3' and the sort '$4'"
    failures=$((failures + 1))
  fi
}

search newcomer /points 'not tags.name = "new"' '' ''

# Each way to ask about tags has to get its answer from both lists, for each surveyor, and for a
# reader who has been given just that surveyor's new project.
all=$(seq 20001 21000)
odd=$(seq 20001 2 22000)
even=$(seq 20002 2 22000)
for name in "${surveyors[@]}"; do
  sql "truncate share"
  share "$name" new reader

  for asked in "$name mine" "$name team" "reader team"; do
    read -r caller scope <<< "$asked"
    check 200 "$caller" "/tags?scope=$scope"
    expect_text '[{"name":"new","count":20000},{"name":"new 0","count":10000},{"name":"new 1","count":10000}'
  done
  expect "the reader's tags" "$(count '"name"')" 3  # None are the old project's.

  for path in {/points,/tiles/1/1/1/points}'?scope='{mine,team}; do
    if [[ $path = *team ]]; then caller=reader; else caller=$name; fi
    in_project() { search "$caller" "$path" "project = \"new\" and ($1)" "$2" "$3"; }

    in_project 'tags.name = "new 1"' -id "$(seq 39999 -2 38001)"
    in_project 'tags.name = "new 0" and tags.name = "new 1"' '' ''
    in_project 'tags.name in ("new 0", "other")' name "$even"
    in_project 'tags.name contains "other"' '' ''
    in_project 'not tags.name = "new"' '' ''
    in_project 'not tags.any()' '' ''
    in_project 'id = 20007 or tags.name like "%other"' '' 20007
    in_project 'tags.name = project' date "$all"
    in_project 'not tags.name != project' '' ''
    in_project true -tags.name,id "$odd"
  done
done

[ $failures = 0 ]
