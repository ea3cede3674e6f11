$ add 'José Ruiz' Spanish Português
José Ruiz: Spanish, Português
$ add 'Ben Okafor' Spanish French
Ben Okafor: Spanish, French
$ add '조민준' Korean
조민준: Korean
$ add 'Jürgen Weiß' German Spanish
Jürgen Weiß: German, Spanish
$ add 'Dee Park' Korean
Dee Park: Korean
$ add 'ben  OKAFOR' Korean french
Ben Okafor: Spanish, French, Korean
$ book 2027-01-11 CR-1042 --from 09:00 --to 10:30 --language Spanish --room 4B
Booked CR-1042 (Spanish, room 4B) on 2027-01-11, 09:00-10:30
  09:00-10:30  José Ruiz
$ book 2027-01-11 CR-1043 --from 09:15 --to 11:16 --language Korean --room 2 --interpreter 'Dee Park' --interpreter '조민준'
Booked CR-1043 (Korean, room 2) on 2027-01-11, 09:15-11:16
  09:15-09:45  Dee Park
  09:45-10:15  조민준
  10:15-10:45  Dee Park
  10:45-11:15  조민준
  11:15-11:16  Dee Park
$ book 2027-01-11 CR-1044 --from 09:00 --to 11:00 --language Spanish --room 4B
Booked CR-1044 (Spanish, room 4B) on 2027-01-11, 09:00-11:00
  09:00-11:00  Ben Okafor
$ book 2027-01-11 'In re Müller' --from 13:00 --to 14:00 --language German --room 'Annex 1'
Booked In re Müller (German, room Annex 1) on 2027-01-11, 13:00-14:00
  13:00-14:00  Jürgen Weiß
$ extend 2027-01-11 CR-1042 --to 11:15
Extended CR-1042 (Spanish, room 4B) on 2027-01-11, 09:00-11:15
  09:00-09:30  José Ruiz
  09:30-10:00  Jürgen Weiß
  10:00-10:30  José Ruiz
  10:30-11:00  Jürgen Weiß
  11:00-11:15  José Ruiz
$ extend 2027-01-11 cr-1042 --to 12:00
Extended CR-1042 (Spanish, room 4B) on 2027-01-11, 09:00-12:00
  09:00-09:30  José Ruiz
  09:30-10:00  Jürgen Weiß
  10:00-10:30  José Ruiz
  10:30-11:00  Jürgen Weiß
  11:00-11:30  José Ruiz
  11:30-12:00  Jürgen Weiß
$ extend 2027-01-11 'in re müller' --to 15:00
Extended In re Müller (German, room Annex 1) on 2027-01-11, 13:00-15:00
  13:00-15:00  Jürgen Weiß
$ book 2027-01-11 CR-1045 --from 11:00 --to 11:20 --language French --room 7
Booked CR-1045 (French, room 7) on 2027-01-11, 11:00-11:20
  11:00-11:20  Ben Okafor
$ book 2027-01-11 CV-7 --from 15:00 --to 18:00 --language Spanish --room 1
Booked CV-7 (Spanish, room 1) on 2027-01-11, 15:00-18:00
  15:00-15:30  Ben Okafor
  15:30-16:00  José Ruiz
  16:00-16:30  Ben Okafor
  16:30-17:00  José Ruiz
  17:00-17:30  Ben Okafor
  17:30-18:00  José Ruiz
$ cancel 2027-01-11 CV-7
Canceled CV-7 (Spanish, room 1) on 2027-01-11, 15:00-18:00, which frees Ben Okafor and José Ruiz
$ book 2027-01-11 CV-7 --from 16:00 --to 16:45 --language Português --room 3
Booked CV-7 (Português, room 3) on 2027-01-11, 16:00-16:45
  16:00-16:45  José Ruiz
$ book 2027-01-12 CR-1042 --from 08:00 --to 09:00 --language Korean --room 2
Booked CR-1042 (Korean, room 2) on 2027-01-12, 08:00-09:00
  08:00-09:00  Ben Okafor
$ cancel 2027-01-12 CR-1042
Canceled CR-1042 (Korean, room 2) on 2027-01-12, 08:00-09:00, which frees Ben Okafor
$ book 2028-02-29 night-court --from 21:10 --to 24:00 --language Korean --room 1
Booked night-court (Korean, room 1) on 2028-02-29, 21:10-24:00
  21:10-21:40  Ben Okafor
  21:40-22:10  조민준
  22:10-22:40  Ben Okafor
  22:40-23:10  조민준
  23:10-23:40  Ben Okafor
  23:40-24:00  조민준
$ book 2028-02-29 first-call --from 00:00 --to 00:01 --language Korean --room 1
Booked first-call (Korean, room 1) on 2028-02-29, 00:00-00:01
  00:00-00:01  Dee Park
