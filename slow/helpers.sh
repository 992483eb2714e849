# The scripts here source this, so that they can be run by hand, as in `slow/many_tags.sh`. It sets
# up what `stet test --scripts` does for those in test/: the built program, an empty folder and a
# new database. The server listens on PORT, or else on 18080.
set -e
project=$(cd "$(dirname "$0")/.." && pwd)

if [ -z "$SLOW_SCRIPT" ]; then
  folder=$(mktemp -d)
  trap 'rm -rf "$folder"' EXIT
  (cd "$project" && stet build)

  # The script starts again, and mustn't be given a real database or its join code.
  export SLOW_SCRIPT="$project/slow/$(basename "$0")" PROGRAM="$project/tmp/main" PORT=${PORT:-18080}
  export URL="http://127.0.0.1:$PORT" DATA="$folder/data"
  unset DATABASE_URL JOIN_CODE HOST
  cd "$folder"
  "$project/kit/bin/with-database" "$SLOW_SCRIPT"
  exit
fi

source "$project/test/helpers.sh"

# serve_once STATUS CALLER PATH [CURL'S OPTIONS] runs the server for one request, and expects that
# status. It mustn't write over 256 MB of temporary files, which the tests' Postgres would refuse.
serve_once() {
  local written="select temp_bytes >> 20 from pg_stat_database where datname = current_database()"
  local before megabytes
  before=$(sql "$written")
  start_server
  check "$@"
  stop_server
  megabytes=$(($(sql "$written") - before))
  echo "$seconds s, $megabytes MB of temporary files: $2, ${3:0:40}"
  ((megabytes <= 256))
}
