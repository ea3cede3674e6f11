import ./examples { named }

test "adding someone again gives them more languages" {
  var roster = Roster.new()
  roster.add(named("Ana"), [named("Spanish"), named("SPANISH")])
  roster.add(named("Ben"), [named("French")])
  roster.add(named("ana"), [named("spanish"), named("Portuguese")])

  ana = roster.find(named("ANA")) else panic("Ana was added")
  expect roster.interpreters.size == 2 and roster.get(ana).name.text == "Ana"
  expect roster.get(ana).languages == [named("Spanish"), named("Portuguese")]
  expect roster.speaks(ana, named("portuguese")) and not roster.speaks(ana, named("French"))
}

test "a stranger isn't found, and speaks nothing" {
  expect Roster.new().find(named("Ana")) is none
  expect not Roster.new().speaks(InterpreterId(0), named("Spanish"))
}
