#!/bin/bash
# Runs the first steps in README.md, and expects the replies that it shows.
source "$(dirname "$0")/helpers.sh"
start_server

# blocks LANGUAGE writes all of README.md's blocks of that kind.
blocks() { sed -n "/^\`\`\`$1\$/,/^\`\`\`\$/{/^\`\`\`/!p}" "$(dirname "$0")/../README.md"; }

blocks sh | sed "s/:8080/:$PORT/" > steps.sh
shown=$(blocks json | tr -d ' \n')
[ -n "$shown" ] || fail "README.md shows no replies"
expect "the replies" "$(sh -e steps.sh 2> curl.log | tr -d '\n')" "$shown"
