#!/bin/bash
# Fills an account to its quota, and sends each route its largest request. It prints their times.
source "$(dirname "$0")/helpers.sh"
start_server
join ann

# This leaves room for one more.
add_grid ann 999999 10000
sql "
  insert into save_key (surveyor_id, key_hash, point_hash, point_id)
  select surveyor_id, sha256(('key ' || id)::bytea), sha256(name::bytea), id from point;
  analyze point, tag"

# list POINTS PATH [FILTER] expects that many points.
list() { check_timed 200 "$1" ann "$2" ${3:+-G --data-urlencode "filter=$3"}; }

point=$(point_in last rare)
check_timed 201 1 ann /points -H 'Idempotency-Key: last' --json "$point"
check_timed 409 0 ann /points --json "$point"
check_timed 201 1 ann /points -H 'Idempotency-Key: last' --json "$point"
check_timed 200 1 ann '/points/1000000?zoom=24'

list 1000 '/points?zoom=24'
list 1000 '/points?zoom=24&sort=-name'
list 1000 '/points?sort=-tags.name'
list 1000 /points 'project = "project 99"'
list 1000 /points 'date = 2026-01-01'
list 1000 /points 'tags.name = "tag 7"'
list 1 /points 'tags.name = "rare"'
list 0 /points 'name contains "nothing"'

# Of the 501 tags, only "tag 0" and "rare" are on fewer than 2,000 points.
for scope in mine team; do
  check_timed 200 0 ann "/tags?scope=$scope"
  expect "tags on 2,000 points" "$(count '"count":2000}')" 499
  expect_text '[{"name":"rare","count":1},{"name":"tag 0","count":1999},'
done

list 1000 /tiles/0/0/0/points
list 1000 /tiles/12/2048/1361/points
list 1 /tiles/1/1/1/points
list 0 /tiles/1/0/0/points
list 1 /tiles/24/8388608/8388608/points
list 1 /tiles/0/0/0/points 'tags.name = "rare"'

# No tile may read all of the account's tags, or the last ones would be turned away.
fetch_screenful ann 'filter=tags.any()'
expect "tiles with points" "$(grep -l '"id"' tile-*.json | wc -l)" 64

check_timed 204 0 ann /points/1 -X DELETE -H 'Idempotency-Key: room'
check_timed 409 0 ann /points -H 'Idempotency-Key: key 1' --json "$point"
check_timed 201 1 ann /points --json "$point"
