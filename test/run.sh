#!/bin/sh
# Runs the built program, $PROGRAM, on ten years of a full 40-room motel that renews weekly.
set -eu

scratch=$(mktemp -d)
trap 'rm -rf "$scratch"' EXIT
cd "$scratch"

python3 - > motel.json <<'PYTHON'
import datetime, json

def day(number):
    return str(datetime.date(2015, 1, 1) + datetime.timedelta(number))

def authority(name, percent, nights, allows):
    return {"name": name, "percent": percent, "filing": "yearly", "exemption": {
        "after_nights": nights, "refunds_earlier_nights": allows,
        "honors_agreements": allows, "counts_company_rooms": allows}}

# Each guest stays five weeks, and moves to the next room every week. Acme pays for half of them.
print(json.dumps({
    "authorities": [authority("State", 10, 30, True), authority("Town", 5, 21, False)],
    "bookings": [
        {"guest": f"Guest {place} of group {week // 5}", "room": str((place + week) % 40),
         "paid_by": {"company": "Acme"} if place < 20 else None,
         "check_in": day(week * 7), "check_out": day(week * 7 + 7), "rent": {"nightly": 100}}
        for week in range(520) for place in range(40)],
}))
PYTHON

for command in stays nights refunds owed filings json; do
  "$PROGRAM" $command motel.json --as-of 2024-12-31 > $command.out
done

python3 - <<'PYTHON'
import json

state, town = json.load(open("json.out"))["accounts"]
stays_in_a_room = 520 // 5
assert len(state["nights"]) == 40 * 520 * 7
assert len({night["night"]["guest"] for night in state["nights"]}) == 40 * stays_in_a_room
assert sum(filing["tax_due"] for filing in state["filings"]) == 0
assert sum(refund["amount"] for refund in state["refunds"]) == (20 * stays_in_a_room + 20) * 30 * 10
assert sum(filing["tax_due"] for filing in town["filings"]) == 40 * stays_in_a_room * 21 * 5
assert town["refunds"] == []
PYTHON

# Now the desk taxes every night, so each exempt night is refunded too, and credits wait for the
# refunds. Each of the state's lines is paid on its day, and the town's are all paid at the end.
python3 - > overtaxed.json <<'PYTHON'
import json

book = json.load(open("motel.json"))
for authority in book["authorities"]:
    authority["exemption"]["credits_when_paid"] = True
for booking in book["bookings"]:
    booking["tax_collected"] = {"State": 70, "Town": 35}
print(json.dumps(book))
PYTHON

"$PROGRAM" json overtaxed.json --as-of 2024-12-31 > unpaid.out

python3 - > repaid.json <<'PYTHON'
import json

def payment(account, line, on):
    return {"on": on, "authority": account["authority"], "payer": line["payer"],
            "kind": "refund", "amount": line["amount"]}

book = json.load(open("overtaxed.json"))
state, town = json.load(open("unpaid.out"))["accounts"]
assert len(state["refunds_owed"]) == 20 * (520 // 5) + 1
assert sum(filing["to_pay"] for filing in state["filings"]) == (20 * (520 // 5) + 20) * 30 * 10
book["payments"] = [payment(town, line, "2024-12-31") for line in town["refunds"]]
book["payments"] += [payment(state, line, line["due_on"]) for line in reversed(state["refunds"])]
print(json.dumps(book))
PYTHON

"$PROGRAM" json repaid.json --as-of 2024-12-31 > repaid.out

python3 - <<'PYTHON'
import json

state, town = json.load(open("repaid.out"))["accounts"]
assert state["refunds_owed"] == town["refunds_owed"] == []
filings = state["filings"]
assert sum(filing["refunds_paid"] for filing in filings) == 40 * 520 * 70
assert sum(filing["to_pay"] for filing in filings) == filings[-1]["carried_forward"]
PYTHON

# Now each of those payments is two cents short, and the till has no pennies.
python3 - > short.json <<'PYTHON'
import json

book = json.load(open("repaid.json"))
book["smallest_coin"] = 0.05
for payment in book["payments"]:
    payment["amount"] = round(payment["amount"] - 0.02, 2)
print(json.dumps(book))
PYTHON

"$PROGRAM" owed short.json --as-of 2024-12-31 > short.out

python3 - <<'PYTHON'
import json

rows = [line.split()[-2:] for line in open("short.out") if line[0].isdigit()]
cents = [[int(figure.replace(".", "")) for figure in row] for row in rows]
assert sum(amount for amount, _ in cents) == 2 * len(json.load(open("short.json"))["payments"])
assert all(cash % 5 == 0 and 0 <= amount - cash < 5 for amount, cash in cents)
PYTHON

# Without --as-of, the date is today's where the motel is. These zones are 25 hours apart.
echo '{"authorities": [], "bookings": []}' > empty.json
TZ=EAST-14 "$PROGRAM" stays empty.json > east.out
TZ=WEST+11 "$PROGRAM" stays empty.json > west.out
if cmp -s east.out west.out; then
  echo "the time zone was ignored: $(cat east.out)"
  exit 1
fi
