// The rules for the signs that go with numbers: minus signs, dashes, and currency and percent
// signs. To drop one could turn a cut into a rise, or euros into pounds.
import ./characters { Marked, is_currency, is_word_character }
import ./clauses { Word }

// Gives each character its role, by these rules where they apply.
pub fn mark(take characters: List<Char>) -> Marked {
  var marked = with_true_minus_signs(characters)
  doubt_dashed_numbers(edit marked)
  drop_usual_currencies(edit marked)
  marked
}

// A true minus sign belongs to the number after it, if no word comes between. It then begins a
// word, as the hyphen of "-5" does, and its clause goes on to that number, even in "−(5%)".
fn with_true_minus_signs(take characters: List<Char>) -> Marked {
  if not characters.has('−') { return Marked(characters) }

  var marked = Marked(close_up_minus_signs(characters)), at = 0
  while marked.characters[at..].find('−') is some(offset) {
    at += offset
    while not is_word_character(marked.characters[at]) {
      if marked.characters[at] == '−' {
        marked.characters[at] = '-'
        marked.roles[at] = :begins_word
      } else if marked.roles[at] is :ends_clause {
        marked.roles[at] = :ends_word
      }

      at += 1
    }
  }

  marked
}

// Takes out the spaces between a true minus sign and its number. One with no number becomes a
// hyphen.
fn close_up_minus_signs(characters: [Char]) -> List<Char> {
  var joined = List<Char>(), rest = characters
  while rest.find('−') is some(at) {
    joined.extend(rest[..at])
    rest = rest[at..]
    gap = rest[..rest.find_where(c => is_word_character(c)) else rest.size]
    rest = rest[gap.size..]
    joined += if rest.first() is some(next) and next.is_digit() {
      gap.filter(c => not c.is_space())
    } else {
      gap.map(c => if c == '−' { '-' } else { c })
    }
  }

  joined.extend(rest)
  joined
}

// A dash that isn't part of the number after it, as in "- 5%", may be a bullet or may be its minus.
fn doubt_dashed_numbers(edit marked: Marked) {
  var at = 0
  while marked.characters[at..].find_where(c => c is '-' | '—') is some(offset) {
    at += offset + 1
    if marked.roles[at - 1] is not :ends_word | :ends_clause { continue }
    at += marked.characters[at..].find_where(c => is_word_character(c)) else return
    if marked.characters[at].is_digit() { marked.roles[at] = :dashed_digit }
  }
}

// Beside a number, these three say nothing, so "$500" is "500". But "10€50" is two numbers.
fn drop_usual_currencies(edit marked: Marked) {
  for at, c in marked.characters {
    if c is '$' | '£' | '€' and is_beside_number(marked.characters, at) {
      marked.roles[at] = if marked.characters[at - 1].is_digit() { :ends_word } else { :ignored }
    }
  }
}

// A currency sign that's beside no number may be the whole answer, as in "Bill us in €".
pub fn is_lone_currency(characters: [Char], at: Int) -> Bool {
  is_currency(characters[at]) and not is_beside_number(characters, at)
}

// A sign that's alone anywhere in a clause counts as alone throughout it, as in "¥500 in ¥".
pub fn spread_lone_currencies(edit words: [Word]) {
  var lone = List<Text>()
  for word in words {
    if word.is_lone_currency and not lone.has(word.text) { lone.push(word.text) }
  }

  if lone.is_empty() { return }
  for edit word in words { word.is_lone_currency = lone.has(word.text) }
}

// Returns whether the word only says what its number counts. A lone currency sign says more.
pub fn is_unit(word: Word) -> Bool {
  is_currency_or_percent(word.text) and not word.is_lone_currency
}

pub fn is_currency_or_percent(text: Str) -> Bool {
  text.chars.all(c => c is '%' | '％' or is_currency(c))
}

// Returns whether there's a number just before or after this character, with at most spaces
// between.
fn is_beside_number(characters: [Char], at: Int) -> Bool {
  (before, after) = (characters[..at], characters[at + 1..])
  end = 1 + (before.find_last_where(c => not is_blank(c)) else -1)
  start = 1 + (before[..end].find_last_where(c => not is_word_character(c)) else -1)
  begins_with_number(before[start..end])
    or begins_with_number(after[after.find_where(c => not is_blank(c)) else after.size..])
}

fn is_blank(c: Char) -> Bool { c.is_space() and c != '\n' }

fn begins_with_number(characters: [Char]) -> Bool {
  match characters {
    ['-', '.', c, ..] | ['-' | '.', c, ..] | [c, ..] => c.is_digit()
    [] => false
  }
}
