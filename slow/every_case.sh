#!/bin/sh
# Generates and checks all 5,000 cases. Run it from the project's top after changing a rule.
set -e
report=$(stet eval --for 20m site/src/rules/generator.stet 'check_case(CaseNumber(each(4000..9000)))')
echo "$report"
echo "$report" | grep -q '=> ok (all 5000 cases)'
