// Finds the choices and numbers that a reply states. A follow-up may be sent on the strength of
// this, so where there's doubt, a reply states nothing.
import unicode
import ./clauses { Clause, Word }
import ./question { Name }
import ./signs
import ./wording { Term }

// Keeps just what's compared when looking for a choice.
fn without_courtesies(all: [Clause]) -> List<Clause> {
  all.filter_map(clause => {
    words = clause.words.filter_map(word => {
      if word.text is "please" | "thanks" { none } else { some(Word { text: word.text }) }
    })

    if words.is_empty() { none } else { Clause { words, is_question: clause.is_question } }
  })
}

// A choice, prepared for looking for it in many replies.
pub type Choice { name: Text, key: Text, clauses: List<Clause>, terms: List<Term> }

pub fn Choice.new(name: Name) -> Choice {
  said = clauses.split(name)
  Choice {
    name,
    key: unicode.name_key(name),
    clauses: without_courtesies(said),
    terms: wording.terms_of(said),
  }
}

fn Choice.is_among(self, said: [Clause]) -> Bool {
  size = @clauses.size
  if size == 0 { return false }
  for at in 0..=said.size - size {
    if said[at..at + size] == @clauses[..] { return true }
  }

  false
}

// A choice has to stand as a clause of its own, so "No, sorry" states No and "No problem" doesn't.
// A reply that names several states them all, and so fits the group of each.
pub fn choices(offered: [Choice], text: Str, all: [Clause]) -> List<Text> {
  key = unicode.name_key(text)
  if offered.first_where(choice => choice.key == key) is some(exact) { return [exact.name] }

  said = without_courtesies(all)
  whole = offered.filter(choice => not said.is_empty() and choice.clauses == said)
  if not whole.is_empty() { return whole.map(choice => choice.name) }

  named = offered.filter(choice => choice.is_among(said))
  if named.is_empty() { return [] }

  is_refusal = named.all(choice => choice.clauses.any(clause => clause.is_negative()))
  for clause in said {
    casts_doubt = clause.is_hedged() or (clause.is_negative() and not is_refusal)
    if casts_doubt and not named.any(choice => choice.clauses.has(clause)) { return [] }
  }

  named.map(choice => choice.name)
}

pub type Number = Decimal(4)

// With one of these, a number is a bound, a change or a multiple, and not the amount itself.
const qualifiers = clauses.word_set("""
  < > ≤ ≥ + over under above below more less fewer than least most up down plus minus negative
  hundred thousand million billion dozen k m
  """)

fn looks_numeric(word: Word) -> Bool { word.text.get(0) is some(b) and b is '0'..='9' | '-' | '.' }

fn read_number(word: Str) -> Number? {
  if not word.bytes.any(b => b.is_digit()) { return none }
  (whole, fraction) = word.cut('.')
  parts = whole.split(',').list()
  leading = parts[0].trim_prefix("-")
  if parts.size > 1
      and (leading.size > 3 or leading.starts_with("0") or parts[1..].any(part => part.size != 3)) {
    return none
  }

  digits = if whole == "" or whole == "-" { "{whole}0" } else { parts.join("") }
  Number.read(if fraction is some(places) { "{digits}.{places}" } else { digits })
}

// "40 -60" may be a range, or two numbers of which one is negative.
fn has_unclear_minus(clause: Clause) -> Bool {
  var follows_number = false
  for word in clause.words {
    if follows_number and word.text.starts_with("-") { return true }
    follows_number =
      looks_numeric(word) or (follows_number and signs.is_currency_or_percent(word.text))
  }

  false
}

// Returns none if a number is unclear, as "50k" and "not 50" are.
fn numbers_in(clause: Clause) -> List<Number>? {
  if clause.words.any(word => qualifiers.has(word.text)) or has_unclear_minus(clause) {
    return none
  }

  written = clause.words.filter(word => looks_numeric(word))
  if not written.is_empty() and (clause.is_question or clause.is_negative()) { return none }
  var found = List<Number>()
  for word in written { found.push(try read_number(word.text)) }
  found
}

// Returns every number in the reply, or none of them if one is unclear.
pub fn numbers(all: [Clause]) -> List<Number> {
  var found = List<Number>()
  for clause in all { found += numbers_in(clause) else return [] }
  found
}

// For each of the named choices that has a number of its own, returns the lowest and highest of the
// reply's other numbers, if there are any. A range needs no more, and a reply may name 20 choices.
pub fn extremes_outside_choices(
  offered: [Choice],
  named: [Text],
  all: [Clause],
) -> Map<Text, List<Number>> {
  numbered = offered.filter(choice => named.has(choice.name) and choice.has_number())
  if numbered.is_empty() { return Map() }

  said = without_courtesies(all)
  by_clause = said.map(clause => numbers_in(clause))
  Map.of(numbered, choice => (choice.name, extremes(choice.numbers_outside(said, by_clause))))
}

fn extremes(all: [Number]) -> List<Number> {
  // These are all in a range just when all of the numbers are.
  claim result.is_empty() == all.is_empty()
  claim every kept in result { all.has(kept) }
  claim every number in all {
    result.any(low => low <= number) and result.any(high => high >= number)
  }

  if all.min() is some(low) and all.max() is some(high) { [low, high] } else { [] }
}

fn Choice.has_number(self) -> Bool {
  @clauses.any(clause => clause.words.any(word => looks_numeric(word)))
}

fn Choice.numbers_outside(self, said: [Clause], by_clause: [List<Number>?]) -> List<Number> {
  var found = List<Number>(), at = 0, may_be_choice = true
  while at < said.size {
    if may_be_choice and said[at..].starts_with(@clauses) {
      at += @clauses.size

      // "Tier 2, Tier 2" only repeats the choice, but "50, 50" has another number.
      may_be_choice = not is_one_number(@terms)
    } else {
      found.extend(by_clause[at] else return [])
      at += 1
    }
  }

  found
}

// An answer that has no meaningful words besides a choice, one number, or the two together.
pub data Bare { choice: Text?, has_number: Bool }

// Returns each bare answer that these terms amount to. There may be several, as when "50" is also
// one of the choices. With no choice beside it, a number after a dash may be negative.
pub fn bare_answers(offered: [Choice], terms: [Term], has_dashed_number: Bool) -> List<Bare> {
  // No meaningful word is left over.
  claim every bare in result {
    match bare.choice {
      none => bare.has_number and is_one_number(terms) and not has_dashed_number
      some(name) => any choice in offered {
        choice.name == name and choice.is_all_of(terms, bare.has_number)
      }
    }
  }

  // A choice or a number by itself is never missed.
  claim if is_one_number(terms) and not has_dashed_number {
    result.has(Bare { choice: none, has_number: true })
  }

  claim every choice in offered {
    if terms == choice.terms { result.has(Bare { choice: choice.name, has_number: false }) }
  }

  var found = List<Bare>()
  if is_one_number(terms) and not has_dashed_number {
    found.push(Bare { choice: none, has_number: true })
  }

  for choice in offered {
    rest = terms.strip_prefix(choice.terms) else terms.strip_suffix(choice.terms) else continue
    if rest.is_empty() or is_one_number(rest) {
      found.push(Bare { choice: choice.name, has_number: not rest.is_empty() })
    }
  }

  found
}

// The terms are this choice's, with nothing else but any number that comes after or before them.
spec fn Choice.is_all_of(self, terms: [Term], has_number: Bool) -> Bool {
  if not has_number { return terms == @terms }
  extra = terms.size - @terms.size
  extra > 0
    and ((terms[..@terms.size] == @terms and is_one_number(terms[@terms.size..]))
      or (terms[extra..] == @terms and is_one_number(terms[..extra])))
}

fn is_one_number(terms: [Term]) -> Bool {
  // A number may have a sign beside it, but no other word.
  claim if result {
    1 <= terms.size <= 2
      and terms.all(term => term.modifiers.is_empty())
      and terms.any(term => is_number(term))
      and terms.all(
        term => is_number(term)
          or (signs.is_currency_or_percent(term.word.text) and not term.word.is_lone_currency)
      )
  }

  match terms {
    [only] => is_number(only)
    [first, last] => (is_unit(first) and is_number(last)) or (is_number(first) and is_unit(last))
    else => false
  }
}

fn is_number(term: Term) -> Bool {
  term.modifiers.is_empty() and read_number(term.word.text) is not none
}

fn is_unit(term: Term) -> Bool { term.modifiers.is_empty() and signs.is_unit(term.word) }
