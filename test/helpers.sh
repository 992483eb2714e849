# What the scripts have in common. Each one sources this, and it isn't run by itself.
set -e -o pipefail

fail() { echo "$*" >&2; exit 1; }

# expect WHAT FOUND WANTED
expect() { [ "$2" = "$3" ] || fail "$1: got $2, and not $3"; }

# ## The server

servers=()
trap 'stop_all' EXIT

# launch PORT starts a copy of the server, and await PORT waits until it answers.
launch() {
  PORT=$1 "$PROGRAM" &>> server.log &
  servers+=($!)
}

await() {
  for _ in $(seq 1200); do
    curl -fs "http://127.0.0.1:$1/healthz" > /dev/null && return
    sleep 0.05
  done
  fail "the server on port $1 didn't start"
}

start_server() { launch "$PORT"; await "$PORT"; }

# This waits for its connections to close, since each may keep its counts to itself until then.
stop_server() {
  kill "${servers[@]}"
  wait "${servers[@]}"
  servers=()
  until [ "$(sql "select count(*) from pg_stat_activity where datname = current_database()")" = 1 ]; do
    sleep 0.05
  done
}

stop_all() {
  [ -z "$locker" ] || exec {locker}>&-
  [ ${#servers[@]} = 0 ] || kill "${servers[@]}"
  wait
}

# ## Requests
#
# These go to $URL, so `URL=$other check …` sends one to another copy. A CALLER is the name of a
# surveyor who has joined, or `stranger`.

stranger='Authorization:'
credentials() { echo "{\"name\": \"$1\", \"password\": \"a long password\"}"; }

# send CALLER PATH [CURL'S OPTIONS] sets `status` and `seconds`, and writes the body to reply.json.
send() {
  local outcome
  : > reply.json
  outcome=$(curl -sS -o reply.json -w '%{http_code} %{time_total}' -H "${!1}" "$URL$2" "${@:3}")
  read -r status seconds <<< "$outcome"
}

# check STATUS CALLER PATH [CURL'S OPTIONS] sends a request, and expects that status.
check() {
  send "${@:2}"
  [ "$status" = "$1" ] || fail "$2 got $status from $URL$3, and not $1: $(head -c 300 reply.json)"
}

# check_timed STATUS ITEMS CALLER PATH [CURL'S OPTIONS] also expects that many points or shares, and
# prints the time.
check_timed() {
  check "$1" "${@:3}"
  echo "$seconds s: $status, $(count '"project"') items: $(echo "${*:4}" | cut -c -100)"
  expect "items" "$(count '"project"')" "$2"
}

# These read the last reply. count PATTERN says how often it has that, and field NAME gives a text.
count() { { grep -o "$1" reply.json || true; } | wc -l; }
field() { sed "s/.*\"$1\":\"\([^\"]*\)\".*/\1/" reply.json; }
ids() { { grep -o '"id":[0-9]*' reply.json || true; } | cut -d : -f 2; }
expect_text() { grep -qF "$1" reply.json || fail "no $1 in $(head -c 300 reply.json)"; }

# keep_token NAME puts the header for the last reply's token in the variable of that name.
keep_token() { declare -g "$1=Authorization: Bearer $(field token)"; }

# join NAME...
join() {
  local name
  for name in "$@"; do
    check 200 stranger /join --json "$(credentials "$name")"
    keep_token "$name"
  done
}

# share GIVER PROJECT READER
share() { check 201 "$1" /shares --json "{\"project\": \"$2\", \"with\": \"$3\"}"; }

# point_in PROJECT [TAG] writes a point at 0°, 0°, for a request to save.
point_in() {
  echo "{\"latitude_e7\": 0, \"longitude_e7\": 0, \"project\": \"$1\", \"date\": \"2027-01-07\"," \
    "\"tags\": [${2:+\"$2\"}]}"
}

# fetch_screenful CALLER QUERY asks for 64 tiles of the grid at once, as a viewer does, and fails if
# any is turned away. It writes them to tile-*.json.
fetch_screenful() {
  curl -fsS --no-progress-meter --fail-early --parallel --parallel-immediate -o 'tile-#1-#2.json' \
    -H "${!1}" "$URL/tiles/18/[131104-131111]/[87126-87133]/points?$2"
}

# ## The database

sql() { psql -qAt -v ON_ERROR_STOP=1 "$DATABASE_URL" -c "$1"; }

# add_points SURVEYOR FIRST_ID LAST_ID PROJECT [DATE] [NAME] stores points at 0°, 0°, with no tags.
# The last three are SQL, in which `n` is the point's id.
add_points() {
  sql "
    insert into point (surveyor_id, id, latitude_e7, longitude_e7, world_x, world_y, project, date, name)
    select id, n, 0, 0, 2 ^ 31, 2 ^ 31, $4, ${5:-"'2027-01-07'"}, ${6:-"''"}
    from st_member, generate_series($2, $3) n where name = '$1'"
}

# add_grid SURVEYOR POINTS PROJECT_SIZE stores a grid near London, in rows of 1,000 points that are
# 0.0001° apart. Each row has its own date, and each point one of 500 tags. Floats are close enough
# for their pixels.
add_grid() {
  sql "
    insert into point (surveyor_id, id, latitude_e7, longitude_e7, world_x, world_y, project, date, name)
    select st_member.id, n + 1, latitude, longitude,
      floor((longitude / 3.6e9::float8 + 0.5) * 2 ^ 32),
      floor((0.5 - asinh(tand(latitude / 1e7::float8)) / 2 / pi()) * 2 ^ 32),
      'project ' || n / $3, date '2024-01-01' + n / 1000, 'point ' || n
    from st_member, generate_series(0, $2 - 1) n,
      lateral (select 515000000 + n / 1000 * 1000 as latitude, 1000 + n % 1000 * 1000 as longitude) grid
    where st_member.name = '$1'"
  sql "insert into tag select surveyor_id, id, 'tag ' || id % 500 from point"
}

# Keeps Postgres from sampling the points and tags, except by `analyze`.
stop_sampling() {
  sql "alter table point set (autovacuum_enabled = off); alter table tag set (autovacuum_enabled = off)"
}

# A lock on the tags makes a search slow however fast the machine is. It lasts until `unlock_tags`,
# or until psql's input is closed.
locker=
lock_tags() {
  coproc psql -qAt -v ON_ERROR_STOP=1 "$DATABASE_URL"
  locker=${COPROC[1]}
  echo "begin; lock table tag; select 'locked';" >&"$locker"
  read -r _ <&"${COPROC[0]}"
}

unlock_tags() { echo "commit;" >&"$locker"; }
