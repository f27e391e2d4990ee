// Splits a reply into clauses and words, and knows the English words that turn its meaning.
import unicode

// Words are in lower case. A symbol, such as + or %, is a word by itself.
pub data Clause {
  words: List<Text> = [],
  is_question: Bool = false,
  has_dashed_number: Bool = false,   // A number follows a dash that isn't its minus.
  lone_currencies: List<Text> = [],  // These signs are beside no number.
}

pub fn word_set(words: Str) -> Set<Text> { Set.of(words.words().map(word => Text(word))) }

const negations = word_set("""
  no not never none nothing neither nor without cannot nope dont doesnt didnt wont wouldnt
  cant couldnt isnt arent havent
  """)

const hedges = word_set("""
  but if unless except however although though or maybe perhaps possibly probably might unsure
  depends depending provided assuming only
  """)

pub fn is_negation(word: Str) -> Bool { negations.has(word) or word.ends_with("n't") }
pub fn is_hedge(word: Str) -> Bool { hedges.has(word) }

pub fn Clause.is_negative(self) -> Bool { @words.any(word => is_negation(word)) }
pub fn Clause.is_hedged(self) -> Bool { @is_question or @words.any(word => is_hedge(word)) }

type Role = in_word | minus | symbol | lone_currency | ends_word | ends_clause | ignored

fn is_word_character(c: Char) -> Bool {
  if Int(c) < 128 { return c is 'a'..='z' | '0'..='9' }
  not c.is_space() and not unicode.is_punctuation_or_symbol(c)
}

pub fn is_currency(c: Char) -> Bool { unicode.category(c) is :currency_symbol }

// A point or a hyphen may begin a number, unless it's punctuation, as in "have...5" and "1%-5%".
fn may_begin_number(before: Char, c: Char) -> Bool {
  not is_word_character(before) and before != c and before is not ')' | '%'
}

// Returns whether there's a number just before or after this character, with at most spaces
// between.
fn is_beside_number(characters: [Char], at: Int) -> Bool {
  (before, after) = (characters[..at], characters[at + 1..])
  end = 1 + (before.find_last_where(c => not is_blank(c)) else -1)
  start = 1 + (before[..end].find_last_where(c => not is_word_character(c)) else -1)
  begins_with_number(before[start..end])
    or begins_with_number(after[after.find_where(c => not is_blank(c)) else after.size..])
}

fn is_blank(c: Char) -> Bool { c.is_space() and c != '\n' }

fn begins_with_number(characters: [Char]) -> Bool {
  match characters {
    ['-' | '−', '.', c, ..] | ['-' | '−' | '.', c, ..] | [c, ..] => c.is_digit()
    [] => false
  }
}

// A character's role depends on its neighbors in "1,200.50", "-5", "won't" and "yes - thanks".
fn role(characters: [Char], at: Int) -> Role {
  (before, c, after) = (characters[at - 1], characters[at], characters[at + 1])
  match c {
    '.' if after.is_digit() and (before.is_digit() or may_begin_number(before, c)) => :in_word
    ',' if before.is_digit() and after.is_digit() => :in_word
    '\'' if is_word_character(before) and is_word_character(after) => :in_word
    '−' => :minus
    '-' if may_begin_number(before, c) and (after is '0'..='9' | '.' or is_currency(after)) =>
      :in_word
    '-' if before.is_space() or after.is_space() => :ends_clause
    '.' | ',' | ';' | ':' | '!' | '?' | '(' | ')' | '\n' | '—' | '…' => :ends_clause
    '-' | '\'' | '"' | '“' | '”' | '‘' | '/' | '*' => :ends_word
    '$' | '£' | '€' if is_beside_number(characters, at) => if before.is_digit() {
      :ends_word
    } else {
      :ignored
    }
    else => if is_word_character(c) {
      :in_word
    } else if c.is_space() {
      :ends_word
    } else if is_currency(c) and not is_beside_number(characters, at) {
      :lone_currency
    } else {
      :symbol
    }
  }
}

fn plain_form(c: Char) -> Char {
  match c {
    '’' => '\''
    '–' => '-'
    else => c
  }
}

// A true minus sign is before a number if no word comes between, and then the spaces between are
// taken out. Any other becomes a hyphen.
fn with_minus_signs_joined(characters: [Char]) -> List<Char> {
  var joined = List<Char>(), rest = characters
  while rest.find('−') is some(at) {
    joined.extend(rest[..at])
    rest = rest[at..]
    gap = rest[..rest.find_where(c => is_word_character(c)) else rest.size]
    rest = rest[gap.size..]
    joined += if rest.first() is some(next) and next.is_digit() {
      gap.filter(c => not c.is_space())
    } else {
      gap.map(c => if c == '−' { '-' } else { c })
    }
  }

  joined.extend(rest)
  joined
}

pub fn split(text: Str) -> List<Clause> {
  // The padding gives each character two neighbors, and ends the last clause.
  padded = " {unicode.name_key(text)}\n "
  characters = with_minus_signs_joined(padded.char_list().map(c => plain_form(c)))
  var found = List<Clause>(), clause = Clause {}, word = "", is_first_a_question = false
  var follows_dash = false, follows_minus = false  // since the last word
  for at in 1..characters.size - 1 {
    c = characters[at]
    c_role = role(characters, at)
    if (follows_dash or follows_minus) and is_word_character(c) {
      if follows_dash and c.is_digit() { clause.has_dashed_number = true }
      (follows_dash, follows_minus) = (false, false)
    }

    if c_role is :in_word { word.push_char(c) }
    if c_role is :in_word | :ignored { continue }

    if not word.is_empty() { clause.words.push(replace(edit word, "")) }
    if c_role is :symbol | :lone_currency { clause.words.push("{c}") }
    if c_role is :lone_currency { _ = clause.lone_currencies.push_unique("{c}") }
    if c_role is :minus {
      word.push('-')
      follows_minus = true
    }

    // A minus stays in its number's clause, even in "−(5%)".
    if c_role is :ends_clause and not follows_minus and not clause.words.is_empty() {
      found.push(replace(edit clause, Clause {}))
    }

    if c is '-' | '—' { follows_dash = true }

    if c == '?' {
      if edit found.last() is some(last) {
        last.is_question = true
      } else {
        is_first_a_question = true
      }
    }
  }

  if is_first_a_question and not found.is_empty() { found[0].is_question = true }
  found
}
