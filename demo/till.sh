#!/bin/sh
# Plays a till for the demo bistro: appends a dozen orders to the log, one every two seconds.
set -e
log=${1:?usage: till.sh LOG}

number=0
for dish in "Onion soup" "Steak frites" "Mushroom risotto" "Sole meunière" "Onion soup" \
  "Chocolate mousse" "Braised short rib" "Steak frites" "Onion soup" "Mushroom risotto" \
  "Sole meunière" "Braised short rib"; do
  number=$((number + 1))
  echo "$(date -u +%Y-%m-%dT%H:%M:%SZ) order $number $dish" >>"$log"
  sleep 2
done
