#!/bin/bash
# Lists a million tags of the greatest length, in each scope, both before and after Postgres has
# sampled them. They're 400 MB, so sorting them all would write too much to temporary files. It
# prints the times, and takes about two minutes.
source "$(dirname "$0")/helpers.sh"
start_server
join ann bo
share ann Thames bo
check 201 bo /points --json "$(point_in own 📎)"
stop_server

# The last sample sees just Bo's point.
stop_sampling
sql "analyze point, tag"

# The tags differ only in their last six characters, and aren't in the order of their points. With that
# sample, Postgres would read all of Ann's points to check each tag's, so the check is put back after.
sql "alter table tag drop constraint tag_surveyor_id_point_id_fkey"
add_points ann 1 1000000 "'Thames'"
sql "
  insert into tag select surveyor_id, id, repeat('📍', 94) || lpad((id * 7919 % 1000000)::text, 6, '0')
  from point where project = 'Thames';
  alter table tag add foreign key (surveyor_id, point_id) references point (surveyor_id, id)
    on delete cascade not valid"

# first_pages CALLER SCOPE POINTS expects two pages to have the first 2,000 tags, each on that many.
first_pages() {
  after=
  for first in 0 1000; do
    serve_once 200 "$1" "/tags?scope=$2&after=$after"
    [ "$(grep -o "[0-9]*\",\"count\":$3}" reply.json | cut -c -6)" = "$(seq -f %06g $first $((first + 999)))" ]
    after=$(field next)
  done
}

all_lists() { first_pages ann mine "$1"; first_pages ann team "$1"; first_pages bo team "$1"; }

all_lists 1
sql "analyze point, tag"
all_lists 1

# Now there are 2,000 tags on 500 points each, though the sample says that they all differ.
sql "update tag set name = repeat('📍', 94) || lpad((point_id % 2000)::text, 6, '0') where name <> '📎'"
all_lists 500
