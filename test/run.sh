#!/bin/sh
# Runs the built program, $PROGRAM, on ten years of a full 40-room motel that renews weekly.
set -eu

scratch=$(mktemp -d)
trap 'rm -rf "$scratch"' EXIT
cd "$scratch"

python3 - > motel.json <<'PYTHON'
import datetime, json

def day(number):
    return str(datetime.date(2015, 1, 1) + datetime.timedelta(number))

def authority(name, percent, nights, allows):
    return {"name": name, "percent": percent, "filing": "yearly", "exemption": {
        "after_nights": nights, "refunds_earlier_nights": allows,
        "honors_agreements": allows, "counts_company_rooms": allows}}

# Each guest stays five weeks, and moves to the next room every week. Acme pays for half of them.
print(json.dumps({
    "authorities": [authority("State", 10, 30, True), authority("Town", 5, 21, False)],
    "bookings": [
        {"guest": f"Guest {place} of group {week // 5}", "room": str((place + week) % 40),
         "paid_by": {"company": "Acme"} if place < 20 else None,
         "check_in": day(week * 7), "check_out": day(week * 7 + 7), "rent": {"nightly": 100}}
        for week in range(520) for place in range(40)],
}))
PYTHON

for command in stays nights refunds filings json; do
  "$PROGRAM" $command motel.json --as-of 2024-12-31 > $command.out
done

python3 - <<'PYTHON'
import json

state, town = json.load(open("json.out"))["accounts"]
stays_in_a_room = 520 // 5
assert len(state["nights"]) == 40 * 520 * 7
assert len({night["night"]["guest"] for night in state["nights"]}) == 40 * stays_in_a_room
assert sum(filing["tax_due"] for filing in state["filings"]) == 0
assert sum(refund["amount"] for refund in state["refunds"]) == (20 * stays_in_a_room + 20) * 30 * 10
assert sum(filing["tax_due"] for filing in town["filings"]) == 40 * stays_in_a_room * 21 * 5
assert town["refunds"] == []
PYTHON

# Without --as-of, the date is today's where the motel is. These zones are 25 hours apart.
echo '{"authorities": [], "bookings": []}' > empty.json
TZ=EAST-14 "$PROGRAM" stays empty.json > east.out
TZ=WEST+11 "$PROGRAM" stays empty.json > west.out
if cmp -s east.out west.out; then
  echo "the time zone was ignored: $(cat east.out)"
  exit 1
fi
