#!/bin/bash
# One surveyor sends more slow searches than the server has connections to the database. They have
# to time out or be turned away, and another surveyor has to be answered in the meantime.
set -e -o pipefail

"$PROGRAM" 2> server.log &
server=$!
trap 'kill $server; wait' EXIT
curl -fs --retry 60 --retry-all-errors --retry-delay 1 "$URL/healthz" > /dev/null

join() {
  curl -fsS "$URL/join" --json "{\"name\": \"$1\", \"password\": \"a long password\"}" |
    sed 's/.*"token":"\([^"]*\)".*/Authorization: Bearer \1/'
}

ann=$(join ann)
bo=$(join bo)

# A lock on the tags makes a search slow however fast the machine is. It lasts until psql's input
# is closed.
coproc psql -qAt -v ON_ERROR_STOP=1 "$DATABASE_URL"
locker=${COPROC[1]}
trap 'exec {locker}>&-; kill $server; wait' EXIT
echo "begin; lock table tag; select 'locked';" >&"$locker"
read -r _ <&"${COPROC[0]}"

searches=()
for _ in $(seq 20); do
  curl -sS -o /dev/null -w '%{http_code}\n' -H "$ann" "$URL/points?filter=tags.any()" >> statuses &
  searches+=($!)
done

sleep 1
curl -fsS -o /dev/null --max-time 3 -H "$bo" "$URL/points" \
  --json '{"latitude_e7": 0, "longitude_e7": 0, "project": "quick", "date": "2027-01-07"}'

# His search and his lists of tags get their turns too, so seven wait for the lock. Hers get none.
curl -sS -o /dev/null -H "$bo" "$URL/points?filter=tags.any()" &
searches+=($!)
for scope in mine team; do
  for name in ann bo; do
    curl -sS -o /dev/null -w "$name %{http_code}\n" -H "${!name}" "$URL/tags?scope=$scope" >> lists &
    searches+=($!)
  done
done
sleep 1
waiting=$(psql -At "$DATABASE_URL" -c \
  "select count(*) from pg_stat_activity where datname = current_database() and wait_event = 'relation'")
[ "$waiting" = 7 ] || { echo "$waiting searches are running" >&2; exit 1; }

for search in "${searches[@]}"; do wait "$search"; done
counts=$(sort statuses | uniq -c | tr -s " \n" " ")
[ "$counts" = " 16 429 4 504 " ] || { echo "the searches got: $counts" >&2; exit 1; }
counts=$(sort lists | uniq -c | tr -s " \n" " ")
[ "$counts" = " 2 ann 429 2 bo 504 " ] || { echo "the lists of tags got: $counts" >&2; exit 1; }

echo "commit;" >&"$locker"
curl -fsS -o /dev/null -H "$ann" "$URL/points?filter=tags.any()"
