// `book`, `extend`, `cancel` and `day`.
import server/scenarios
import ../main { booking, complaint, in_court, output_of }

test "a long proceeding gets a team, and each interpreter gets a sheet" with scenarios {
  in_court(() => {
    _ = output_of(booking("plea", "13:00", "15:00", "Korean") + " --interpreter ben")
    expect output_of(booking("trial", "09:00", "11:15")) == """
      Booked trial (Spanish, room 4B) on 2027-01-11, 09:00-11:15
        09:00-09:30  Ana
        09:30-10:00  Ben
        10:00-10:30  Ana
        10:30-11:00  Ben
        11:00-11:15  Ana

      """
    expect output_of("day 2027-01-11") == """
      Ana, 2027-01-11
        09:00-11:15  trial (Spanish, room 4B), with Ben
          turn 09:00-09:30
          turn 10:00-10:30
          turn 11:00-11:15

      Ben, 2027-01-11
        09:00-11:15  trial (Spanish, room 4B), with Ana
          turn 09:30-10:00
          turn 10:30-11:00
        13:00-15:00  plea (Korean, room 4B), alone
          turn 13:00-15:00

      """
    expect output_of("day 2027-01-11 --interpreter cho") == "Cho, 2027-01-11\n  nothing is booked\n"
    expect output_of("day 2027-01-12") == "Nothing is booked on 2027-01-12\n"
  })
}

test "two interpreters who are named take their turns in that order" with scenarios {
  in_court(() => {
    trial = booking("trial", "09:00", "11:01", "Korean")
    expect output_of("{trial} --interpreter Cho --interpreter Ben")
      .contains("09:00-09:30  Cho\n  09:30-10:00  Ben\n")
  })
}

test "a dry run names the team and books nothing" with scenarios {
  in_court(() => {
    expect output_of(booking("trial", "09:00", "12:00") + " --dry-run")
      == "Not saved: Ana and Ben could take trial (Spanish, room 4B) on 2027-01-11, 09:00-12:00\n"
    expect output_of("day 2027-01-11") == "Nothing is booked on 2027-01-11\n"
  })
}

test "a refused booking says why" with scenarios {
  in_court(() => {
    _ = output_of(booking("plea", "11:00", "12:00"))
    trial = booking("trial", "09:00", "12:00")
    expect complaint(1, trial)
      == "09:00-12:00 needs 2 interpreters for Spanish, and 1 can be there for all of it"
    expect complaint(1, "{trial} --interpreter Ana") == "Ana is booked for plea, 11:00-12:00"
    expect complaint(1, "{trial} --interpreter Cho") == "Cho doesn't speak Spanish"
    expect complaint(1, "{trial} --interpreter Zed") == "Zed isn't on the roster"
    expect complaint(1, "{trial} --interpreter Ben --interpreter BEN")
      == "Ben can't be both members of a team"
    expect complaint(1, booking("PLEA", "14:00", "15:00"))
      == "plea is already booked on 2027-01-11, 11:00-12:00"
    expect complaint(2, booking("trial", "09:00", "09:00")).contains("--to has to be later")
    expect complaint(2, booking("trial", "2:00", "3:00")).contains("has to be HH:MM")
    expect complaint(1, "day 2027-01-11 --interpreter Zed") == "Zed isn't on the roster"
  })
}

test "extending past two hours brings in a partner, and later extensions keep the turns"
    with scenarios {
  in_court(() => {
    _ = output_of(booking("trial", "09:00", "10:00") + " --interpreter Ben")
    expect output_of("extend 2027-01-11 trial --to 11:00")
      == "Extended trial (Spanish, room 4B) on 2027-01-11, 09:00-11:00\n  09:00-11:00  Ben\n"
    expect output_of("extend 2027-01-11 trial --to 12:00 --dry-run")
      == "Not saved: Ben and Ana could take trial (Spanish, room 4B) on 2027-01-11, 09:00-12:00\n"

    _ = output_of("add Dee Spanish")
    expect output_of("extend 2027-01-11 trial --to 11:10 --partner Dee")
      .ends_with("11:00-11:10  Ben\n")
    expect output_of("extend 2027-01-11 TRIAL --to 11:40") == """
      Extended trial (Spanish, room 4B) on 2027-01-11, 09:00-11:40
        09:00-09:30  Ben
        09:30-10:00  Dee
        10:00-10:30  Ben
        10:30-11:00  Dee
        11:00-11:30  Ben
        11:30-11:40  Dee

      """
  })
}

test "a refused extension says why, and changes nothing" with scenarios {
  in_court(() => {
    _ = output_of(booking("trial", "09:00", "12:00"))
    _ = output_of(booking("plea", "13:00", "14:00") + " --interpreter Ben")
    before = output_of("day 2027-01-11")

    expect complaint(1, "extend 2027-01-11 trial --to 13:01")
      == "Ben is booked for plea, 13:00-14:00"
    expect complaint(1, "extend 2027-01-11 trial --to 12:00")
      == "trial already runs 09:00-12:00, so give a later end"
    expect complaint(1, "extend 2027-01-11 trial --to 12:30 --partner Cho")
      == "a team has only two interpreters"
    expect complaint(1, "extend 2027-01-11 plea --to 15:00 --partner Ana")
      == "a proceeding of two hours or less has only one interpreter"
    expect complaint(1, "extend 2027-01-12 trial --to 13:00") == "trial isn't booked on 2027-01-12"
    expect output_of("day 2027-01-11") == before
  })
}

test "canceling frees the team" with scenarios {
  in_court(() => {
    _ = output_of(booking("trial", "09:00", "12:00"))
    expect output_of("cancel 2027-01-11 trial")
      == "Canceled trial (Spanish, room 4B) on 2027-01-11, 09:00-12:00, which frees Ana and Ben\n"
    expect complaint(1, "cancel 2027-01-11 trial") == "trial isn't booked on 2027-01-11"
    expect output_of(booking("appeal", "10:00", "24:00")).ends_with("23:30-24:00  Ben\n")
  })
}
