#!/bin/bash
# Searches a million shared points that have several tags each, and lists those. It prints the times,
# and takes about two minutes.
source "$(dirname "$0")/helpers.sh"
start_server
join ed fay
for n in $(seq 0 9); do share ed "project $n" fay; done
stop_server

# add_kinds FIRST LAST gives every point a tag of each of those kinds.
add_kinds() {
  sql "
    insert into tag select surveyor_id, id, 'kind ' || kind || ' value ' || id % 100
    from point, generate_series($1, $2) kind;
    analyze point, tag"
}

add_points ed 1 1000000 "'project ' || n % 10" "'2027-01-08'" \
  "case n when 999999 then 'Bridge pier' else 'point ' || n end"
sql "
  insert into tag select id, n, tag
  from st_member, (values (7, 'bridge'), (7, 'wall'), (500000, 'old kerb')) rare (n, tag)
  where name = 'ed'"
add_kinds 1 3

# ask CALLER PATH [CURL'S OPTIONS] has to be answered well inside the 10 s.
ask() { serve_once 200 "$@" --max-time 6; }

# search CALLER SCOPE FILTER IDS expects just those points, in both lists.
search() {
  for list in /points /tiles/0/0/0/points; do
    ask "$1" "$list?scope=$2" -G --data-urlencode "filter=$3"
    expect "$3" "$(ids | paste -s -d ' ')" "$4"
  done
}

search_both() { search ed mine "$@"; search fay team "$@"; }
in_tags() { echo "tags.name contains '$1' or tags.name contains '$2' or tags.name contains '$3'"; }
anywhere() { echo "name contains '$1' or project contains '$1' or tags.name contains '$1'"; }

search_both "$(in_tags bridge wall kerb)" '7 500000'
search_both "$(anywhere bridge) or $(anywhere wall)" '7 999999'
search_both "$(in_tags gate weir stile)" ''
search_both "$(anywhere gate) or $(anywhere weir)" ''

# first_tags VALUE... expects Fay's first page to have "bridge", and then those values of kind 1.
first_tags() {
  ask fay '/tags?scope=team&limit=10'
  kinds=$(printf ',{"name":"kind 1 value %s","count":10000}' "$@")
  expect_text '{"items":[{"name":"bridge","count":1}'"$kinds"'],"next":'
}

add_kinds 4 8
first_tags 0 1 10 11 12 13 14 15 16
ask fay "/tags?scope=team&limit=10&after=$(field next)"
expect_text '{"items":[{"name":"kind 1 value 17",'

serve_once 204 ed '/shares?from=ed&with=fay&project=project+0' -X DELETE
first_tags 1 11 12 13 14 15 16 17 18
search fay team "$(in_tags bridge wall kerb)" 7
