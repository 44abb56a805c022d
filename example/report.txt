"Ann" held "approve-payments" from 2024-03-01 until 2024-06-01
  granted from 2024-03-01 until 2024-06-01 by
    members.csv:2: person "Ann" is in group "Payables" from 2024-01-01 until 2025-01-01
    members.csv:3: group "Payables" is in group "Finance" from 2024-03-01 onward
    rules.csv:2: group "Finance" is granted "approve-payments" at all times
"Ann" was denied "approve-payments" from 2024-06-01 until 2024-07-01
  granted from 2024-06-01 until 2024-07-01 by
    members.csv:2: person "Ann" is in group "Payables" from 2024-01-01 until 2025-01-01
    members.csv:3: group "Payables" is in group "Finance" from 2024-03-01 onward
    rules.csv:2: group "Finance" is granted "approve-payments" at all times
  denied from 2024-06-01 until 2024-07-01 by
    members.csv:4: person "Ann" is in group "On leave" from 2024-06-01 until 2024-07-01
    rules.csv:3: group "On leave" is denied "approve-payments" at all times
"Ann" held "approve-payments" from 2024-07-01 until 2025-01-01
  granted from 2024-07-01 until 2025-01-01 by
    members.csv:2: person "Ann" is in group "Payables" from 2024-01-01 until 2025-01-01
    members.csv:3: group "Payables" is in group "Finance" from 2024-03-01 onward
    rules.csv:2: group "Finance" is granted "approve-payments" at all times
"Bo" was never granted a role
