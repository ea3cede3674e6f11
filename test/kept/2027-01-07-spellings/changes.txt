$ add Saʿid Arabic
Saʿid: Arabic
$ add "Sa'id" Arabic
Sa'id: Arabic
$ add Ana Spanish Meꞌphaa
Ana: Spanish, Meꞌphaa
$ add Ben "Me'phaa"
Ben: Me'phaa
$ add Eve Meꞌphaa "Me'phaa" Mam
Eve: Meꞌphaa, Me'phaa, Mam
$ add Cy Spanish, French
Cy: Spanish,, French
$ add Dee "Spanish, French" Korean
Dee: Spanish, French, Korean
$ book 2027-01-11 "Saʿd" --from 09:00 --to 12:00 --language "Arabic" --room 1
Booked Saʿd (Arabic, room 1) on 2027-01-11, 09:00-12:00
  09:00-09:30  Saʿid
  09:30-10:00  Sa'id
  10:00-10:30  Saʿid
  10:30-11:00  Sa'id
  11:00-11:30  Saʿid
  11:30-12:00  Sa'id
$ book 2027-01-11 "Sa'd" --from 09:00 --to 10:00 --language "Meꞌphaa" --room 1
Booked Sa'd (Meꞌphaa, room 1) on 2027-01-11, 09:00-10:00
  09:00-10:00  Ana
$ book 2027-01-12 "CR-1" --from 09:00 --to 10:00 --language "Me'phaa" --room 1
Booked CR-1 (Me'phaa, room 1) on 2027-01-12, 09:00-10:00
  09:00-10:00  Ben
$ away Ana 2027-01-18 --for-good
Ana is away from 2027-01-18 for good, 00:00-24:00
$ back Ana 2027-01-18 --until 2027-01-22 --from 08:00 --to 17:00
Ana is back from 2027-01-18 to 2027-01-22, 08:00-17:00
$ book 2027-01-18 "CR-2" --from 09:00 --to 10:00 --language "Spanish" --room 1
Booked CR-2 (Spanish, room 1) on 2027-01-18, 09:00-10:00
  09:00-10:00  Ana
$ away Ana 2027-01-21 --for-good
Ana is away from 2027-01-21 for good, 00:00-24:00
$ back Ana 2027-01-25 --until 2027-01-29 --from 08:00 --to 17:00
Ana is back from 2027-01-25 to 2027-01-29, 08:00-17:00
$ book 2027-01-25 "CR-2" --from 09:00 --to 10:00 --language "Spanish" --room 1
Booked CR-2 (Spanish, room 1) on 2027-01-25, 09:00-10:00
  09:00-10:00  Ana
$ away Ana 2027-01-28 --for-good
Ana is away from 2027-01-28 for good, 00:00-24:00
