$ interpreters
Saʿid: Arabic
Sa'id: Arabic
Ana: Spanish, Meꞌphaa
Ben: Me'phaa
Eve: Meꞌphaa, Me'phaa, Mam
Cy: Spanish,, French
Dee: Spanish, French, Korean
$ day 2027-01-11
Saʿid, 2027-01-11
  09:00-12:00  Saʿd (Arabic, room 1), with Sa'id
    turn 09:00-09:30
    turn 10:00-10:30
    turn 11:00-11:30

Sa'id, 2027-01-11
  09:00-12:00  Saʿd (Arabic, room 1), with Saʿid
    turn 09:30-10:00
    turn 10:30-11:00
    turn 11:30-12:00

Ana, 2027-01-11
  09:00-10:00  Sa'd (Meꞌphaa, room 1), alone
    turn 09:00-10:00
$ day 2027-01-12
Ben, 2027-01-12
  09:00-10:00  CR-1 (Me'phaa, room 1), alone
    turn 09:00-10:00
$ day 2027-01-18
Ana, 2027-01-18
  00:00-08:00  away
  09:00-10:00  CR-2 (Spanish, room 1), alone
    turn 09:00-10:00
  17:00-24:00  away
$ day 2027-01-25
Ana, 2027-01-25
  00:00-08:00  away
  09:00-10:00  CR-2 (Spanish, room 1), alone
    turn 09:00-10:00
  17:00-24:00  away
$ day 2027-01-11 --interpreter Saʿid
Saʿid, 2027-01-11
  09:00-12:00  Saʿd (Arabic, room 1), with Sa'id
    turn 09:00-09:30
    turn 10:00-10:30
    turn 11:00-11:30
$ day 2027-01-11 --interpreter "Sa'id"
Sa'id, 2027-01-11
  09:00-12:00  Saʿd (Arabic, room 1), with Saʿid
    turn 09:30-10:00
    turn 10:30-11:00
    turn 11:30-12:00
$ day 2027-01-17 --interpreter Ana
Ana, 2027-01-17
  nothing is booked
$ day 2027-01-20 --interpreter Ana
Ana, 2027-01-20
  nothing is booked
  00:00-08:00  away
  17:00-24:00  away
$ day 2027-01-21 --interpreter Ana
Ana, 2027-01-21
  nothing is booked
  00:00-24:00  away
$ day 2027-01-24 --interpreter Ana
Ana, 2027-01-24
  nothing is booked
  00:00-24:00  away
$ day 2027-01-27 --interpreter Ana
Ana, 2027-01-27
  nothing is booked
  00:00-08:00  away
  17:00-24:00  away
$ day 2027-01-28 --interpreter Ana
Ana, 2027-01-28
  nothing is booked
  00:00-24:00  away
