// What each character does in a reply. signs.stet has the last word on those that go with numbers.
import unicode

pub type Role =
  | in_word
  | begins_word   // It ends any word before it.
  | dashed_digit  // It's in a word, and comes after a dash that isn't.
  | symbol        // It's a word by itself.
  | ends_word
  | ends_clause
  | ignored

// Returns the text in lower case, with one form of each apostrophe and hyphen. Padding is added,
// which gives each character two neighbors, and ends the last clause.
pub fn characters_of(text: Str) -> List<Char> {
  var characters = " {unicode.name_key(text)}\n ".char_list()
  for edit c in characters { c = plain_form(c) }
  characters
}

fn plain_form(c: Char) -> Char {
  match c {
    '’' => '\''
    '–' => '-'
    else => c
  }
}

// Some padded characters, with the role of each.
pub data Marked { characters: List<Char>, roles: List<Role> }

pub fn Marked.new(take characters: List<Char>) -> Marked {
  var roles = List.filled(characters.size, Role.ignored)
  for at in 1..characters.size - 1 {
    roles[at] = role(characters[at - 1], characters[at], characters[at + 1])
  }

  Marked { characters, roles }
}

// A character's role depends on its neighbors in "1,200.50", "-5", "won't" and "yes - thanks".
fn role(before: Char, c: Char, after: Char) -> Role {
  if is_word_character(c) { return :in_word }
  match c {
    '.' if after.is_digit() and (before.is_digit() or may_begin_number(before, c)) => :in_word
    ',' if before.is_digit() and after.is_digit() => :in_word
    '\'' if is_word_character(before) and is_word_character(after) => :in_word
    '-' if may_begin_number(before, c) and (after is '0'..='9' | '.' or is_currency(after)) =>
      :in_word
    '-' if before.is_space() or after.is_space() => :ends_clause
    '.' | ',' | ';' | ':' | '!' | '?' | '(' | ')' | '\n' | '—' | '…' => :ends_clause
    '-' | '\'' | '"' | '“' | '”' | '‘' | '/' | '*' => :ends_word
    else => if c.is_space() { :ends_word } else { :symbol }
  }
}

// A point or a hyphen may begin a number, unless it's punctuation, as in "have...5" and "1%-5%".
fn may_begin_number(before: Char, c: Char) -> Bool {
  not is_word_character(before) and before != c and before is not ')' | '%'
}

pub fn is_word_character(c: Char) -> Bool {
  if Int(c) < 128 { return c is 'a'..='z' | '0'..='9' }
  not c.is_space() and not unicode.is_punctuation_or_symbol(c)
}

pub fn is_currency(c: Char) -> Bool { unicode.category(c) is :currency_symbol }
