fn chosen(text: Str, offered: [Str] = ["Yes", "No"]) -> Text {
  choices(offered.map(name => Choice(name)), text, clauses.split(text)).join("|")
}

test "a choice is stated by a clause of its own" {
  expect chosen(each("yes", " YES! ", "Yes please", "Hi Ann, yes, we'll renew.")) == "Yes"
  expect chosen(each("No thanks", "No - we won't be renewing")) == "No"
  expect chosen(each("No problem", "Yesterday", "I can't say yes", "...")) == ""
}

test "a choice that's hedged, asked or contradicted isn't stated" {
  expect chosen(
    each("Yes, if the price drops", "Yes?", "Yes. Not dental though", "No, but call me")
  ) == ""
  expect chosen("Renew? No.", ["Renew", "Leave"]) == ""
}

test "a reply may state several choices" { expect chosen("Medical: yes. Dental: no.") == "Yes|No" }

test "however many choices are named, a hedge or a denial anywhere undoes them all" {
  offered: [Str] = ["Gold", "Silver", "Bronze, with dental", "None"]
  named = offered[..each(1..=4)]
  expect chosen(named.join(". "), offered) == named.join("|")

  var said = named.map(name => Text(name))
  said.insert(each(0..=named.size), each("Maybe", "If it's cheaper", "Not this year", "Which?"))
  expect chosen(said.join(". "), offered) == ""
}

test "choices that overlap, or are only symbols, are told apart" {
  offered: [Str] = ["Yes", "Yes, with changes", "<50", ">50", "?", "Thanks"]
  for name in offered { expect chosen(name, offered) == name }
  expect chosen("yes - with changes, please", offered) == "Yes, with changes"
  expect chosen("> 50.", offered) == ">50"
}

test "a choice that's sent back as it was offered is always stated" (name: Name) {
  expect choices([Choice(name)], name, clauses.split(name)) == [name]
}

fn counted(text: Str) -> List<Number> { numbers(clauses.split(text)) }

test "numbers are read as people write them" {
  expect counted("About 1,200 staff, no changes.") == [1200]
  expect counted("$450.50 or -2.5%, or .5") == [450.5, -2.5, 0.5]
  expect counted("40-60 in Q3") == [40, 60]
}

test "a reply with an unclear number states none" {
  expect counted(each("50k", "not 50, 60", "over 50", "50+", "50, or more", "2 million", "50?"))
    == []
  expect counted(each("1,20", "1234,567", "1.2.3", "0.00001", "99999999999999999999", "-$")) == []
}

test "any number reads back" (number: Number) { expect counted("It's {number}.") == [number] }

test "the punctuation that leads up to a number isn't part of it" (whole: u16) {
  for lead in [" ", ".", "..", "...", "…", "-", "--", "—", " - ", ":", ",", " (all)-", " (all)."] {
    expect counted("Staff{lead}{whole}") == counted("{whole}")
  }
}

test "two numbers are read as they're written, or not at all" (first: u16, second: u16) {
  for unit in ["", "%", " %", "€", " €", "$$", "¥"] {
    for joint in ["", " ", "-", "–", " -", "--", " - ", "-$", "...", "/", " to "] {
      if unit == "" and joint == "" { continue }
      found = counted("{first}{unit}{joint}{second}{unit}")
      expect found.is_empty() or found == counted("{first}") + counted("{second}")
    }
  }
}

test "no currency hides a minus sign" (whole: u16) {
  for currency in ["$", "£", "€", "¥", "₹", "₩", "$ ", "¥ "] {
    found = counted("It's -{currency}{whole}")
    expect found.is_empty() or found == counted("-{whole}")
  }
}

test "a comma after a zero doesn't mark thousands" {
  expect counted("{each("0", "-0", "00")},{each(1, 50, 999).zero_pad(3)}") == []
}
