# A small load, so that a morning shows everything.
2027-01-04 08:00 refill 4x50 3x100 20x200 12x500
2027-01-04 08:40 withdraw 500
2027-01-04 09:05 withdraw 600
2027-01-04 09:30 misfeed 50 double
2027-01-04 09:31 withdraw 1050
2027-01-04 10:10 withdraw 1100 uncollected
2027-01-04 10:45 withdraw 800
2027-01-04 11:20 withdraw 600
2027-01-04 12:00 refill 10x100
2027-01-04 12:30 withdraw 150
