#!/bin/sh
# Takes one customer with many orders, and many with one each, through the built program, $PROGRAM.
set -e

count=${COUNT:-50000}

cat > model <<'END'
entity Customer { key id: int, orders: set<Order> inverse of customer }
entity Order { key id: int, customer: Customer }
END

# Each command should take seconds at most. This limits its processor time, and not its waiting.
ulimit -t $((1 + count / 5000))

for customers in 1 "$count"; do
  # The objects are written just as rebuild prints them.
  awk -v count="$count" -v customers="$customers" 'BEGIN {
    print "["
    for (c = 0; c < customers; c++) {
      printf "  {\"$type\": \"Customer\", \"id\": %d, \"orders\": [%d", c, c
      for (i = c + customers; i < count; i += customers) printf ", %d", i
      print "]},"
    }
    for (i = 0; i < count; i++) {
      printf "  {\"$type\": \"Order\", \"id\": %d, ", i
      printf "\"customer\": %d}%s\n", i % customers, i + 1 < count ? "," : ""
    }
    print "]"
  }' > objects

  "$PROGRAM" split model objects > rows
  "$PROGRAM" rebuild model rows > rebuilt
  cmp objects rebuilt

  "$PROGRAM" check model objects > report
  rows=$((customers + count))
  tail -n 1 report | tr -d , | grep -q "became $rows rows in 2 tables and came back the same"
done
