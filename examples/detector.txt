Settlement on 2027-01-06, in francs

Obligations       Share      Cap      Change     Revised
Aarhus        3,700,000  555,000    +555,000   4,255,000
Bologna       2,500,000  250,000    +250,000   2,750,000
Coimbra       2,300,000  230,000  -1,070,000   1,230,000
Zürich        1,500,000  200,000    +200,000   1,700,000
Unfunded gap                                      65,000
Budget                                        10,000,000

Departures    Last day  Owed at notice  Notice charge  Arrears
Coimbra     2027-06-30       2,300,000      1,147,480        0

Equipment  Milestone  Credit                  Value
Tracker    sensors    delivered by Aarhus   600,000
Tracker    assembly   promised by Aarhus    900,000
Magnet     design     delivered by Coimbra  180,000
Magnet     coil       delivered by Coimbra  420,000
Magnet     cryostat   assessed for Coimbra  240,000
Magnet     cryostat   promised by Bologna   360,000

Restart fees  From     To             Date  Agreed  Amount
Magnet        Coimbra  Bologna  2026-11-01  50,000  50,000

Balances  Delivered  Assessed  Promised     Fees     Paid  Cash owed  Surplus
Aarhus      600,000         0   900,000        0  880,000  1,875,000        0
Bologna           0         0   360,000   50,000  500,000  1,840,000        0
Coimbra     600,000   240,000         0  -50,000  440,000          0        0
Zürich            0         0         0        0  600,000  1,100,000        0

Next requests         Due     Amount
Aarhus         2027-03-31    910,750
Bologna        2027-03-31  1,021,000
Zürich         2027-03-31    505,000
