$ day 2027-01-11
Ana, 2027-01-11
  08:00-09:00  away
  09:00-11:15  CR-1 (Spanish, room 4B), with Cy
    turn 09:30-10:00
    turn 10:30-11:00
  11:15-14:00  away

Cy, 2027-01-11
  09:00-11:15  CR-1 (Spanish, room 4B), with Ana
    turn 09:00-09:30
    turn 10:00-10:30
    turn 11:00-11:15

Dee, 2027-01-11
  13:00-14:00  CR-2 (Spanish, room 2), alone
    turn 13:00-14:00
$ day 2027-01-12
Ben, 2027-01-12
  09:00-10:00  CR-3 (Spanish, room 1), alone
    turn 09:00-10:00
$ interpreters --on 2027-01-11
Ana: Spanish (away 08:00-09:00, 11:15-14:00)
Ben: Spanish
Cy: Spanish
Dee: Spanish
$ interpreters --on 2027-01-12
Ana: Spanish (away 08:00-14:00)
Ben: Spanish
Cy: Spanish
Dee: Spanish (away 00:00-24:00)
$ interpreters --on 9999-12-31
Ana: Spanish
Ben: Spanish
Cy: Spanish
Dee: Spanish (away 00:00-24:00)
