#!/bin/bash
# Several surveyors each run as many slow searches as they may, which together is more than the
# server has connections to the database. Every route but the lists of points and tags has
# to answer in the meantime, with the usual pool of connections and with a small one.
source "$(dirname "$0")/helpers.sh"
ports=("$PORT" $((PORT + 1)))
launch "${ports[0]}"
SQL_POOL=4 launch "${ports[1]}"
for port in "${ports[@]}"; do await "$port"; done

crowd=(crowd{1..6})
join "${crowd[@]}"
lock_tags

# promptly STATUS CALLER PATH [CURL'S OPTIONS] expects that well before a search would time out.
promptly() { check "$@" --max-time 4; }

for port in "${ports[@]}"; do
  URL="http://127.0.0.1:$port"
  for surveyor in "${crowd[@]}"; do
    for list in points points tiles/0/0/0/points tiles/1/0/0/points; do
      curl -s -o /dev/null -H "${!surveyor}" "$URL/$list?filter=tags.any()" &
    done
  done
  sleep 1

  promptly 200 stranger /join --json "$(credentials "bo$port")"
  promptly 200 stranger /login --json "$(credentials "bo$port")"
  keep_token bo
  promptly 201 bo /points --json "$(point_in quick)"

  # These ask for a point that isn't there, since its tags would be locked.
  promptly 404 bo /points/2
  promptly 404 bo /points/2 -X DELETE
  promptly 204 bo /logout -X POST
done

unlock_tags
