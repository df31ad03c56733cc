#!/bin/sh
# Adds the library to a program of someone else's, and prices the example from there.
set -eu

project=$(cd "$(dirname "$0")/.." && pwd)

stet new desk tool empty
cd desk
stet add "$project" desk/records_fee
cp "$project"/examples/*.json src/

cat > src/main.stet <<'END'
import desk/records_fee { Request, Schedule }

const schedule: [u8] = embed "schedule.json"
const request: [u8] = embed "request.json"

fn main() {
  findings = records_fee.check(Schedule.from_json(schedule), Request.from_json(request))
  Console.print("{findings.bill.fee}")
}
END

[ "$(stet run)" = 441.50 ]
