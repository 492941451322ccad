#!/bin/sh
# Takes one permit from plan to restoration, on a new server that was started as README.md says.
set -e
url=${URL:-http://127.0.0.1:8080}
here=$(dirname "$0")

field() { python3 -c "import json, sys; print(json.load(sys.stdin)$1)"; }
sign_in() { curl -sSf "$url/$1" -d "name=$2" -d "password=a long password" | field "['token']"; }

# call TOKEN METHOD PATH [BODY]
call() {
  curl -sS -X "$2" "$url$3" -H "Authorization: Bearer $1" \
    -H 'Content-Type: application/json' --data-binary "${4:-}"
}

hire() {
  sign_in join "$1"
  call "$admin" PUT "/people/$1/role" "{\"role\": \"$2\"}"
}

admin=$(sign_in login root)
call "$admin" PUT /piping "@$here/platform.json"
pia=$(hire pia planner)
ola=$(hire ola operator)
vera=$(hire vera operator)
astrid=$(hire astrid area_authority)
dag=$(hire dag crew_lead)

echo "A plan that forgets the crossover:"
call "$pia" POST /plans/check '{"work": ["separator_b"], "open": ["D-202"],
  "close": ["V-201", "V-202", "V-203", "V-204"]}' | field "['problems'][0]"

id=$(call "$pia" POST /permits '{"title": "Replace the demister", "plan": {"work": ["separator_b"],
  "open": ["D-202"], "close": ["V-201", "V-202", "V-203", "V-204", "V-301", "V-302"]}}' | field "['id']")

for step in V-201:closed V-202:closed V-203:closed V-204:closed V-301:closed V-302:closed D-202:open; do
  seen="{\"position\": \"${step#*:}\"}"
  call "$ola" POST "/permits/$id/valves/${step%:*}/take" > /dev/null
  call "$ola" POST "/permits/$id/valves/${step%:*}/set" "$seen" > /dev/null
  echo "$step: $(call "$vera" POST "/permits/$id/valves/${step%:*}/verify" "$seen" | field "['status']")"
done

call "$astrid" POST "/permits/$id/issue" '{"crew_lead": "dag"}' | field "['status']"
call "$dag" POST "/permits/$id/accept" | field "['status']"

echo "Asking to open a valve under the crew:"
call "$ola" POST /valves/V-201/take | field "['error']"

echo "Finished, so these are safe to restore:"
call "$dag" POST "/permits/$id/finish" | python3 -c "
import json, sys
for valve in json.load(sys.stdin)['restoration']['safe_to_restore']: print(valve['tag'], valve['normal'])
" | while read -r tag normal; do
  echo "$tag: $(call "$ola" POST "/valves/$tag/take" | field "['position']")"
  call "$ola" POST "/valves/$tag/restore" "{\"position\": \"$normal\"}"
done

echo "Still held: $(call "$ola" GET /valves | field "['valves']")"
