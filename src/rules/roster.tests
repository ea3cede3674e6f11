import ./examples { ben, named }
import ./resolve

test "adding someone again gives them more languages" {
  var roster = Roster.new()
  roster.add(named("Ana"), [named("Spanish"), named("SPANISH")])
  roster.add(named("Ben"), [named("French")])
  roster.add(named("ana"), [named("spanish"), named("Portuguese")])

  ana = resolve.interpreter(roster, named("ANA")) else panic("Ana was added")
  expect roster.interpreters.size == 2 and roster.get(ana).name.text == "Ana"
  expect roster.get(ana).languages == [named("Spanish"), named("Portuguese")]
  expect roster.speaks(ana, named("portuguese")) and not roster.speaks(ana, named("French"))
}

test "dropping languages keeps the rest in order, and leaves other people alone" {
  var roster = Roster.new()
  languages = ["Spanish", "French", "Korean", "Mam", "Thai"].map(text => named(text))
  for name in ["Ana", "Ben", "Cho"] { roster.add(named(name), languages) }

  roster.drop(ben, [named("MAM"), named("Spanish"), named("spanish")])
  kept = [named("French"), named("Korean"), named("Thai")]
  expect roster.interpreters.map(each => each.languages) == [languages, kept, languages]
  expect resolve.interpreter(roster, named("Ben")) == ben
}

test "a stranger isn't found, and speaks nothing" {
  expect resolve.interpreter(Roster.new(), named("Ana")) is none
  expect not Roster.new().speaks(InterpreterId(0), named("Spanish"))
}
