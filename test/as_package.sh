#!/bin/sh
# Adds the library to a program of someone else's, and prices the example from there.
set -eu

project=$(cd "$(dirname "$0")/.." && pwd)

stet new desk tool empty
cd desk
stet add "$project" desk/records_fee
cp "$project"/examples/*.json src/

cat > src/main.stet <<'END'
import desk/records_fee { Request, Schedule }

const schedule: [u8] = embed "schedule.json"
const request: [u8] = embed "request.json"

fn main() {
  findings = records_fee.check(Schedule.from_json(schedule), Request.from_json(request))
  Console.print("{findings.bill.fee}")
}
END

[ "$(stet run)" = 441.50 ]

# Only `narrow` withdraws parts, since it checks them for mistakes first.
cat >> src/main.stet <<'END'

pub fn unchecked(whole: Request) -> Request { whole.without(["Contracts"]) }
END

if stet check > errors 2>&1; then exit 1; fi
grep -q 'not-public: .*without' errors
