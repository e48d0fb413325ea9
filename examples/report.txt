Turns
Partner  Proposal  Verdict   Requested  Minimum   Found  Accepted
Canada   CA-1      accepted      5h00m    5h00m   5h00m     5h00m
Chile    CL-1      accepted     11h00m   11h00m  11h00m    11h00m
Canada   CA-2      partial      12h00m    8h00m  10h00m    10h00m
Canada   CA-3      accepted      4h15m    4h15m   4h15m     4h15m
Chile    CL-2      rejected      4h00m    3h00m   1h00m     0h00m

Bookings
Proposal  Target  Region  Time
CA-1      M31     autumn  5h00m dark/steady
CL-1      Mira    autumn  6h00m bright/poor, 2h00m bright/average
CL-1      Spica   spring  3h00m bright/average
CA-2      M87     spring  7h30m dark/average, 2h30m dark/steady
CA-3      M33     autumn  4h15m gray/average

Shortages
Proposal  Region  Wanted  Left at its turn
CA-2      spring  12h00m  7h30m dark/average, 2h30m dark/steady
CL-2      autumn   4h00m  1h00m dark/steady

Balances
Partner  Entitled  Carried  Ceiling  Accepted  Balance  Carry forward
Canada     24h00m    0h00m        -    19h15m    4h45m         -1h06m
Chile      16h00m    0h00m        -    11h00m    5h00m          1h06m

Unbooked
Region  Time
autumn  2h00m bright/average, 0h45m gray/average, 4h00m dark/average, 1h00m dark/steady
spring  2h00m bright/average
