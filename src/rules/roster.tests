import ./examples { ben, named }

test "adding someone again gives them more languages" {
  var roster = Roster.new()
  roster.add(named("Ana"), [named("Spanish"), named("SPANISH")])
  roster.add(named("Ben"), [named("French")])
  roster.add(named("ana"), [named("spanish"), named("Portuguese")])

  ana = roster.find(named("ANA")) else panic("Ana was added")
  expect roster.interpreters.size == 2 and roster.get(ana).name.text == "Ana"
  expect roster.get(ana).languages == [named("Spanish"), named("Portuguese")]
  expect roster.speaks(ana, named("portuguese")) and not roster.speaks(ana, named("French"))
}

test "dropping languages keeps the rest in order, and leaves other people alone" {
  var roster = Roster.new()
  languages = ["Spanish", "French", "Korean", "Mam", "Thai"].map(text => named(text))
  for name in ["Ana", "Ben", "Cho"] { roster.add(named(name), languages) }

  roster.drop(ben, [named("MAM"), named("Spanish"), named("spanish")])
  kept = [named("French"), named("Korean"), named("Thai")]
  expect roster.interpreters.map(each => each.languages) == [languages, kept, languages]
  expect roster.find(named("Ben")) == ben
}

test "two names that look the same in an earlier ledger keep their places" {
  var roster = Roster.new()
  roster.add(named("Ana"), [named("Spanish")])
  roster.add(named("Ana\u{200b}"), [named("French")])
  roster.add(named("Ben"), [named("French")])

  expect roster.find(named("Ana")) == InterpreterId(0)
  expect roster.find(named("Ana\u{200b}")) == InterpreterId(1)
  expect roster.find(named("Ben")) == InterpreterId(2)
  expect roster.find(named("Bén")) is none
}

test "a language is spelled as the roster first had it" {
  var roster = Roster.new()
  roster.add(named("Ana"), [named("K'iche'")])

  typed = ["K\u{2019}ICHE\u{2019}", "Mam\u{200b}", "mam"].map(text => named(text))
  expect roster.as_spoken(typed) == [named("K'iche'"), typed[1], typed[1]]
}

test "a stranger isn't found, and speaks nothing" {
  expect Roster.new().find(named("Ana")) is none
  expect not Roster.new().speaks(InterpreterId(0), named("Spanish"))
}
