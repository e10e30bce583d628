#!/bin/sh
# Tests the plan page's script with Node 20 or later. If that isn't called nodejs, name it in NODEJS.
nodejs=${NODEJS:-nodejs}
if ! command -v "$nodejs" > /dev/null; then
  echo "it needs Node, as nodejs or in NODEJS" > "$SKIP_FILE"
  exit 0
fi
exec "$nodejs" "$(dirname "$0")/plan_page.mjs"
