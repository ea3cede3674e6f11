$ interpreters
José Ruiz: Spanish, Português
Ben Okafor: Spanish, French, Korean
조민준: Korean
Jürgen Weiß: German, Spanish
Dee Park: Korean
$ day 2027-01-11
José Ruiz, 2027-01-11
  09:00-12:00  CR-1042 (Spanish, room 4B), with Jürgen Weiß
    turn 09:00-09:30
    turn 10:00-10:30
    turn 11:00-11:30
  16:00-16:45  CV-7 (Português, room 3), alone
    turn 16:00-16:45

Ben Okafor, 2027-01-11
  09:00-11:00  CR-1044 (Spanish, room 4B), alone
    turn 09:00-11:00
  11:00-11:20  CR-1045 (French, room 7), alone
    turn 11:00-11:20

조민준, 2027-01-11
  09:15-11:16  CR-1043 (Korean, room 2), with Dee Park
    turn 09:45-10:15
    turn 10:45-11:15

Jürgen Weiß, 2027-01-11
  09:00-12:00  CR-1042 (Spanish, room 4B), with José Ruiz
    turn 09:30-10:00
    turn 10:30-11:00
    turn 11:30-12:00
  13:00-15:00  In re Müller (German, room Annex 1), alone
    turn 13:00-15:00

Dee Park, 2027-01-11
  09:15-11:16  CR-1043 (Korean, room 2), with 조민준
    turn 09:15-09:45
    turn 10:15-10:45
    turn 11:15-11:16
$ day 2027-01-12
Nothing is booked on 2027-01-12
$ day 2028-02-29
Ben Okafor, 2028-02-29
  21:10-24:00  night-court (Korean, room 1), with 조민준
    turn 21:10-21:40
    turn 22:10-22:40
    turn 23:10-23:40

조민준, 2028-02-29
  21:10-24:00  night-court (Korean, room 1), with Ben Okafor
    turn 21:40-22:10
    turn 22:40-23:10
    turn 23:40-24:00

Dee Park, 2028-02-29
  00:00-00:01  first-call (Korean, room 1), alone
    turn 00:00-00:01
$ day 2027-01-11 --interpreter 'JOSÉ RUIZ'
José Ruiz, 2027-01-11
  09:00-12:00  CR-1042 (Spanish, room 4B), with Jürgen Weiß
    turn 09:00-09:30
    turn 10:00-10:30
    turn 11:00-11:30
  16:00-16:45  CV-7 (Português, room 3), alone
    turn 16:00-16:45
$ day 2027-01-11 --interpreter 'JÜRGEN WEISS'
Jürgen Weiß, 2027-01-11
  09:00-12:00  CR-1042 (Spanish, room 4B), with José Ruiz
    turn 09:30-10:00
    turn 10:30-11:00
    turn 11:30-12:00
  13:00-15:00  In re Müller (German, room Annex 1), alone
    turn 13:00-15:00
$ day 2027-01-11 --interpreter '조민준'
조민준, 2027-01-11
  09:15-11:16  CR-1043 (Korean, room 2), with Dee Park
    turn 09:45-10:15
    turn 10:45-11:15
$ day 2028-02-29 --interpreter 'José Ruiz'
José Ruiz, 2028-02-29
  nothing is booked
