Agent         Bundles       Cash  Withdrawals refused  After  Deposits refused  After  Minimum
Market Gate         2  20,000.00                    6      0                 0      0
Bus Stage           1  10,000.00                    4      1                 0      0
Cattle Yard         2  20,000.00                    1      0                 0      0
School Road         0       0.00                    0      0                 0      0
Hill Village        1  10,000.00                    1      0                 0      0  2, 1 short (can't pay)

Bundles: 6 delivered, 1 kept back.
Withdrawals refused in the replay: 12 before, 1 after.
Deposits refused in the replay: 0 before, 0 after.
