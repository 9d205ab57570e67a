#!/bin/sh
# Runs the results page's script against the built server. See reload.js.
if ! nodejs --experimental-eventsource -e EventSource 2>/dev/null; then
  echo "this needs Node.js 20.18 or later, as nodejs" > "$SKIP_FILE"
  exit 0
fi

exec nodejs --experimental-eventsource --no-warnings "$(dirname "$0")/reload.js"
