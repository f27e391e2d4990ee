fn shown(text: Str) -> Text {
  split(text)
    .map(
      clause => clause.words.map(word => word.text).join(" ")
        + if clause.is_question { "?" } else { "" }
    )
    .join("|")
}

expect shown("Yes,  we WON’T move - thanks!") == "yes|we won't move|thanks"
expect shown("$1,200.50, or -5%, .5 or -$3.") == "1,200.50|or -5 %|.5 or -3"
expect shown("40-60 full-time (really)?") == "40 60 full time|really?"
expect shown("Café 👍") == "café 👍"
expect shown("?!") == ""

test "no clause or word is empty" (text: Text) {
  for clause in split(text) {
    expect not clause.words.is_empty() and clause.words.all(word => not word.text.is_empty())
  }
}
