Transfers
From    Loss ended  To     Profit ended  Days relieved                 Amount  Tax saved
Birch   2020-01-31  Alder  2025-12-31    2025-01-01 to 2025-01-31   25,479.45   6,369.86
Birch   2025-12-31  Alder  2025-12-31    2025-02-01 to 2025-12-31  115,200.00  28,800.00
Birch   2025-12-31  Cedar  2026-03-31    2025-10-01 to 2025-12-31   18,400.00   3,496.00
Damson  2025-12-31  Alder  2025-12-31    2025-10-01 to 2025-12-31   57,216.44  14,304.11

Own losses used: none

Compensation
Payer  Payee      Amount
Alder  Birch   35,169.86
Cedar  Birch    3,496.00
Alder  Damson  14,304.11

Profits
Company  Ended           Profit      Relief     Taxable
Alder    2025-12-31  300,000.00  197,895.89  102,104.11
Cedar    2026-03-31   73,000.00   18,400.00   54,600.00

Losses
Company  Ended       Expires           Loss        Used    Expired     Carried
Birch    2020-01-31  2025-01-31   60,000.00   25,479.45  34,520.55        0.00
Birch    2025-12-31  2030-12-31  146,000.00  133,600.00       0.00   12,400.00
Damson   2025-12-31  2030-12-31  365,000.00   57,216.44       0.00  307,783.56

Tax saved: 52,969.97
