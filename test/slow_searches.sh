#!/bin/bash
# One surveyor sends more slow searches than the server has connections to the database. They have
# to time out or be turned away, and another surveyor has to be answered in the meantime.
source "$(dirname "$0")/helpers.sh"
start_server
join ann bo
lock_tags

# begin FILE CALLER PATH sends a request without waiting, and adds its caller and status to the file.
begun=()
begin() {
  curl -sS -o /dev/null -w "$2 %{http_code}\n" -H "${!2}" "$URL$3" >> "$1" &
  begun+=($!)
}

tally() { sort "$1" | uniq -c | tr -s " \n" " "; }

for _ in $(seq 20); do begin searches ann '/points?filter=tags.any()'; done
sleep 1
check 201 bo /points --max-time 3 --json "$(point_in quick)"

# His search and his lists of tags get their turns too, so seven wait for the lock. Hers get none.
begin /dev/null bo '/points?filter=tags.any()'
for scope in mine team; do
  for name in ann bo; do begin lists "$name" "/tags?scope=$scope"; done
done
sleep 1
expect "searches that are running" \
  "$(sql "select count(*) from pg_stat_activity where datname = current_database() and wait_event = 'relation'")" 7

for request in "${begun[@]}"; do wait "$request"; done
expect "the searches" "$(tally searches)" " 16 ann 429 4 ann 504 "
expect "the lists of tags" "$(tally lists)" " 2 ann 429 2 bo 504 "

unlock_tags
check 200 ann '/points?filter=tags.any()'
