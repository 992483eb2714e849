#!/bin/bash
# Counts the tags that Postgres reads for one request, which doesn't depend on the machine's speed.
# A request that reads them all several times over, or looks up every point's, would get 504 on a
# million points.
source "$(dirname "$0")/helpers.sh"
start_server
join ann bo
share ann Thames bo
stop_server

# This is a quarter of a million points, so Postgres gets a quarter of its usual memory.
points=250000
tags=$((3 * points))
sql "alter database $(sql 'select quote_ident(current_database())') set work_mem = '1MB'"
add_points ann 1 $points "'Thames'" "date '2027-01-01' + n / 10000" "'point ' || n"
sql "
  insert into tag select surveyor_id, id, 'kind ' || kind || ' value ' || id % 100
  from point, generate_series(1, 3) kind;
  analyze point, tag"

counts() {
  sql "
    select seq_tup_read + (select sum(idx_tup_read) from pg_stat_user_indexes where relname = 'tag')
      || ' ' || idx_scan
    from pg_stat_user_tables where relname = 'tag'"
}

# reads_at_most PERCENT CALLER PATH [CURL'S OPTIONS] expects it to read no more of the tags than
# that, and to look up those of under half of the points.
failures=0
reads_at_most() {
  read -r old_reads old_lookups < <(counts)
  start_server
  check 200 "${@:2}"
  stop_server
  read -r reads lookups < <(counts)
  percent=$((100 * (reads - old_reads) / tags))
  if ((percent > $1 || lookups - old_lookups > points / 2)); then
    echo "$percent% of the tags were read, by $((lookups - old_lookups)) lookups, for ${*:3}"
    failures=$((failures + 1))
  fi
}

search() { reads_at_most "$1" "$2" "$3" -G --data-urlencode "filter=$4"; }
anywhere() { echo "name contains '$1' or project contains '$1' or tags.name contains '$1'"; }

# However many words there are, and however they're written, they share one pass.
for filter in \
  "tags.name contains 'bridge'" \
  "tags.name contains 'bridge' or tags.name starts_with 'wall' or tags.name like '%kerb'" \
  "($(anywhere bridge)) or ($(anywhere wall)) or (tags.name = 'kerb' or ($(anywhere weir)))" \
  "project = 'Thames' and ($(anywhere bridge) or tags.any(name contains 'old' and name contains 'wall'))"
do
  for list in /points /tiles/0/0/0/points; do
    search 150 ann "$list?scope=mine" "$filter"
    search 150 bo "$list?scope=team" "$filter"
  done
done

# A search needn't make that pass if its page fills early, or if the rest of its filter is narrow.
for sort in '' -date project; do
  search 10 ann "/points?sort=$sort" "$(anywhere kind) or $(anywhere wall)"
done
search 10 ann /points "date = 2027-01-08 and ($(anywhere bridge) or $(anywhere wall))"
search 10 bo '/points?scope=team' "date = 2027-01-08 and ($(anywhere bridge) or $(anywhere wall))"

# Any page of a team's tags makes one pass too, whether it has few of the names or all that are left.
start_server
check 200 bo '/tags?scope=team&limit=150'
next=$(field next)
stop_server
for limit in 1 10 1000; do
  for after in '' "$next"; do reads_at_most 120 bo "/tags?scope=team&limit=$limit&after=$after"; done
done

[ $failures = 0 ]
