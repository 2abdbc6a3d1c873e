Before the refill at 2027-01-04 12:00
note  core  loaded  paid  rejected  uncollected  left  ran out
  50  old        4     1         2            0     1  -
  50  new        4     1         2            0     1  -
 100  old        3     2         0            1     0  2027-01-04 10:45
 100  new        3     0         0            0     3  -
 200  old       20     1         0            0    19  -
 200  new       20    10         0            3     7  -
 500  old       12     5         2            2     3  -
 500  new       12     3         0            1     8  -

At the end
note  core  loaded  paid  rejected  uncollected  left  ran out
  50  old        1     1         0            0     0  2027-01-04 12:30
  50  new        1     1         0            0     0  2027-01-04 12:30
 100  old       10     1         0            0     9  -
 100  new       10     1         0            0     9  -
 200  old       19     0         0            0    19  -
 200  new        7     0         0            0     7  -
 500  old        3     0         0            0     3  -
 500  new        8     0         0            0     8  -

Withdrawals: 7, of which 3 had differing bundles
                                  old  new
bundles presented                   6    7
refused, no combination exists      0    0
refused, though it had the notes    1    0
refused, too many misfeeds          0    0
small notes used                    8    5
notes rejected                      4    2
notes uncollected                   3    4
