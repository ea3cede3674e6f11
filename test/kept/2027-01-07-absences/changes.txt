$ add Ana Spanish
Ana: Spanish
$ add Ben Spanish
Ben: Spanish
$ add Cy Spanish
Cy: Spanish
$ add Dee Spanish
Dee: Spanish
$ book 2027-01-11 CR-1 --from 09:00 --to 11:15 --language Spanish --room 4B
Booked CR-1 (Spanish, room 4B) on 2027-01-11, 09:00-11:15
  09:00-09:30  Ana
  09:30-10:00  Ben
  10:00-10:30  Ana
  10:30-11:00  Ben
  11:00-11:15  Ana
$ book 2027-01-11 CR-2 --from 13:00 --to 14:00 --language Spanish --room 2 --interpreter Ana
Booked CR-2 (Spanish, room 2) on 2027-01-11, 13:00-14:00
  13:00-14:00  Ana
$ book 2027-01-12 CR-3 --from 09:00 --to 10:00 --language Spanish --room 1
Booked CR-3 (Spanish, room 1) on 2027-01-12, 09:00-10:00
  09:00-10:00  Ana
$ away Ana 2027-01-08 --until 2027-01-12 --from 08:00 --to 14:00
Ana is away from 2027-01-08 to 2027-01-12, 08:00-14:00
Cy replaces Ana in CR-1 (Spanish, room 4B) on 2027-01-11, 09:00-11:15
  09:00-09:30  Cy
  09:30-10:00  Ben
  10:00-10:30  Cy
  10:30-11:00  Ben
  11:00-11:15  Cy
Dee replaces Ana in CR-2 (Spanish, room 2) on 2027-01-11, 13:00-14:00
  13:00-14:00  Dee
Ben replaces Ana in CR-3 (Spanish, room 1) on 2027-01-12, 09:00-10:00
  09:00-10:00  Ben
$ back Ana 2027-01-11 --from 09:00 --to 11:15
Ana is back on 2027-01-11, 09:00-11:15
$ replace 2027-01-11 CR-1 Ben --with Ana
Ana replaces Ben in CR-1 (Spanish, room 4B) on 2027-01-11, 09:00-11:15
  09:00-09:30  Cy
  09:30-10:00  Ana
  10:00-10:30  Cy
  10:30-11:00  Ana
  11:00-11:15  Cy
$ away Dee 2027-01-12 --for-good
Dee is away from 2027-01-12 for good, 00:00-24:00
