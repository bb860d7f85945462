#!/bin/bash
# Runs README.md's examples against the built server, and checks the folder that its test machine
# keeps as the suite changes, over two pages, after the steps for a restore and after going back to
# an older build.
set -euo pipefail
readme=$(dirname "$0")/../README.md
if ! type curl jq flock openssl > /dev/null; then
  echo "README.md's examples need curl, jq, flock and openssl" > "$SKIP_FILE"
  exit 0
fi

trap 'kill $(jobs -p) 2> /dev/null || true' EXIT

start() {
  MAINTAINER_TOKENS=mia:$TOKEN "$PROGRAM" > /dev/null &
  server=$!
  curl -fs --retry 30 --retry-delay 1 --retry-connrefused "$URL/healthz" > /dev/null
}

stop() {
  kill $server
  wait $server
}

id_of() { sha256sum | cut -c1-64; }

# Fails unless the folder has just the files in expected/, each under its id.
check_folder() {
  local wanted found
  wanted=$(for file in expected/*; do id=$(id_of < "$file"); echo "$id  $id"; done | sort)
  found=$(cd suite && sha256sum -- * | sort)
  diff <(echo "$wanted") <(echo "$found")
}

# Uploads a file with one branch, and expects it in the suite.
add() {
  cat > "expected/$1"
  printf '{"content": "%s", "branches": [%s]}' "$(base64 -w0 "expected/$1")" "$1" > upload.json
  api /builds/v1/inputs --json @upload.json | jq -e .in_suite > /dev/null
}

# The first example builds and starts the server itself, and sets TOKEN. Here it gets the one that's
# built already, which is made slow to start.
stet() {
  mkdir tmp
  printf '#!/bin/sh\nsleep 2\nexec "$PROGRAM"\n' > tmp/main
  chmod +x tmp/main
}

sed -n '/^    stet build$/,/^## /s/^    //p' "$readme" | sed "s/:8080/:$PORT/" > examples.sh
sed -n '/^```bash$/,/^```$/{/^```/!p}' "$readme" >> examples.sh
source examples.sh > /dev/null
server=$!

mkdir expected
printf '[]' > expected/working
printf '[1,2]' > expected/pinned
check_folder

stop
HOLD_RETIREMENT=1 start
api /grace-period -X PUT --json '{"seconds": 1}' > /dev/null
late=$(api /builds/v1/inputs --json '{"content": "bGF0ZQ==", "branches": [1]}' | jq -r .id)
stop
cp -a data backup
start
api "/pins/$ID" -X DELETE > /dev/null
mv expected/pinned pinned
add 10 < /dev/null
for branch in {11..19}; do { printf '%s' "$branch"; head -c 1000000 /dev/zero; } | add "$branch"; done
follow_suite
check_folder

stop
rm -r data expected/1?
mv backup data
mv pinned expected/

# A scene can't give a setting an empty value.
status=0
HOLD_RETIREMENT= MAINTAINER_TOKENS=mia:$TOKEN timeout 10 "$PROGRAM" 2> refusal || status=$?
[ $status = 2 ]
grep -q HOLD_RETIREMENT refusal

HOLD_RETIREMENT=1 start
sleep 2
api "/pins/$late" -X PUT --json '{"reason": "pinned after the backup"}' > /dev/null
printf late > expected/late
stop
start
follow_suite
check_folder

sed -n '/^## Going back/,/^## /s/^    //p' "$readme" > going_back.sh
source going_back.sh > /dev/null
api /current-build | jq -e '.name == "v1"' > /dev/null
api /builds/v2/working-set | jq -e '.error == "closed"' > /dev/null
follow_suite
check_folder
stop
