#!/bin/sh
# Generates and checks all 5,000 cases. Run it from the project's top after changing a rule.
set -e

# Evaluates $2 in the module $1, and fails unless the report says $3.
check() {
  report=$(stet eval --for 20m "site/src/rules/$1" "$2") || { echo "$report"; exit 1; }
  echo "$report"
  echo "$report" | grep -qF "$3"
}

check generator.stet 'check_case(CaseNumber(each(4000..9000)))' '=> ok (all 5000 cases)'

# A saved game is only a number and some moves, so no case may change.
check generator.stet \
  'size = each(4..9); fingerprint(size, 1000) == ["738e849e", "cbb536b8", "b51dc886", "1d69a280", "ce2f0e8d"][size - 4]' \
  '=> true (all 5 cases)'

check career.stet 'check_winnable(CareerNumber(each(0..1000)))' '=> ok (all 1000 cases)'

# Page two is asked for after every move, and after every three.
for stride in 1 3; do
  check advice.stet "check_advice(CaseNumber(each(4000..9000)), $stride)" '=> ok (all 5000 cases)'
done

check advice.stet 'check_last_fax(CaseNumber(each(4000..9000)))' '=> ok (all 5000 cases)'

check ../views/strings.stet 'check_board(CaseNumber(each(4000..9000)))' '=> ok (all 5000 cases)'
