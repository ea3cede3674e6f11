$ add Ana Spanish French Korean Mam
Ana: Spanish, French, Korean, Mam
$ add Ben Spansih
Ben: Spansih
$ add Cy French
Cy: French
$ book 2027-01-11 CR-1 --from 09:00 --to 11:15 --language French --room 4B
Booked CR-1 (French, room 4B) on 2027-01-11, 09:00-11:15
  09:00-09:30  Ana
  09:30-10:00  Cy
  10:00-10:30  Ana
  10:30-11:00  Cy
  11:00-11:15  Ana
$ away Ana 2027-01-12
Ana is away on 2027-01-12, 00:00-24:00
$ add Ben Spanish French
Ben: Spansih, Spanish, French
$ drop Ben Spansih
Ben: Spanish, French
$ replace 2027-01-11 CR-1 Ana
Ben replaces Ana in CR-1 (French, room 4B) on 2027-01-11, 09:00-11:15
  09:00-09:30  Ben
  09:30-10:00  Cy
  10:00-10:30  Ben
  10:30-11:00  Cy
  11:00-11:15  Ben
$ drop Ana french Korean KOREAN
Ana: Spanish, Mam
$ add Ana KOREAN
Ana: Spanish, Mam, KOREAN
$ book 2027-01-11 CR-2 --from 09:00 --to 10:00 --language Korean --room 2
Booked CR-2 (KOREAN, room 2) on 2027-01-11, 09:00-10:00
  09:00-10:00  Ana
