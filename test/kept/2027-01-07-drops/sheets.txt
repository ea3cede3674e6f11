$ interpreters --on 2027-01-12
Ana: Spanish, Mam, KOREAN (away 00:00-24:00)
Ben: Spanish, French
Cy: French
$ day 2027-01-11
Ana, 2027-01-11
  09:00-10:00  CR-2 (KOREAN, room 2), alone
    turn 09:00-10:00

Ben, 2027-01-11
  09:00-11:15  CR-1 (French, room 4B), with Cy
    turn 09:00-09:30
    turn 10:00-10:30
    turn 11:00-11:15

Cy, 2027-01-11
  09:00-11:15  CR-1 (French, room 4B), with Ben
    turn 09:30-10:00
    turn 10:30-11:00
