#!/bin/bash
# Shares a million points with a reader, by 1,000 shares, and searches them. It prints the times.
source "$(dirname "$0")/helpers.sh"
start_server
join ann bo

add_grid ann 1000000 1000
sql "
  insert into share (giver_id, reader_id, project)
  select giver.id, reader.id, 'project ' || n from st_member giver, st_member reader, generate_series(0, 999) n
  where giver.name = 'ann' and reader.name = 'bo';
  analyze point, tag"

# search POINTS PATH FILTER expects Bo to find that many in his team.
search() { check_timed 200 "$1" bo "$2?scope=team" -G --data-urlencode "filter=$3"; }

# tags_on POINTS expects each of Ann's 500 tags to be listed with that count.
tags_on() {
  check_timed 200 0 bo '/tags?scope=team'
  expect "tags on $1 points" "$(count "\"name\":\"tag [0-9]*\",\"count\":$1}")" 500
}

# What's shared with Bo doesn't count against his quota.
check_timed 201 1 bo /points --json "$(point_in own rare)"
check_timed 200 1 bo /points
check_timed 200 1000 bo /shares
check_timed 200 1 bo '/points/1000000?surveyor=ann&zoom=24'

check_timed 200 1000 bo '/points?scope=team&zoom=24'
check_timed 200 1000 bo "/points?scope=team&after=$(field next)"
check_timed 200 1000 bo '/points?scope=team&sort=-name'
search 1000 /points 'project = "project 999"'
search 1000 /points 'date = 2026-01-01'
search 1000 /points 'tags.name = "tag 7"'
search 1 /points 'tags.name = "rare"'
search 1 /points 'surveyor = "bo"'
tags_on 2000

check_timed 200 1000 bo '/tiles/0/0/0/points?scope=team'
check_timed 200 1 bo '/tiles/1/1/1/points?scope=team'
search 1 /tiles/0/0/0/points 'tags.name = "rare"'
search 1000 /tiles/0/0/0/points 'tags.any()'

fetch_screenful bo 'scope=team&filter=tags.any()'
expect "tiles with Ann's points" "$(grep -l '"surveyor":"ann"' tile-*.json | wc -l)" 64

check_timed 204 0 bo '/shares?from=ann&with=bo&project=project+999' -X DELETE
search 0 /points 'project = "project 999"'
tags_on 1998

# Now nearly all of Ann's tags are private.
sql "delete from share where project <> 'project 7'"
tags_on 2
