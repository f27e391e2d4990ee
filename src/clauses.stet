// Splits a reply into clauses and words, and knows the English words that turn its meaning.
import ./characters { Marked, characters_of }
import ./signs

// The text is in lower case. A symbol, such as + or %, is a word by itself.
pub data Word { text: Text, is_lone_currency: Bool = false }

pub data Clause {
  words: List<Word> = [],
  is_question: Bool = false,
  has_dashed_number: Bool = false,  // A number follows a dash that isn't its minus.
}

pub fn word_set(words: Str) -> Set<Text> { Set.of(words.words().map(word => Text(word))) }

const negations = word_set("""
  no not never none nothing neither nor without cannot nope dont doesnt didnt wont wouldnt
  cant couldnt isnt arent havent
  """)

const hedges = word_set("""
  but if unless except however although though or maybe perhaps possibly probably might unsure
  depends depending provided assuming only
  """)

pub fn is_negation(word: Str) -> Bool { negations.has(word) or word.ends_with("n't") }
pub fn is_hedge(word: Str) -> Bool { hedges.has(word) }

pub fn Clause.is_negative(self) -> Bool { @words.any(word => is_negation(word.text)) }
pub fn Clause.is_hedged(self) -> Bool { @is_question or @words.any(word => is_hedge(word.text)) }

pub fn split(text: Str) -> List<Clause> {
  Marked { characters, roles } = signs.mark(characters_of(text))
  var found = List<Clause>(), clause = Clause {}, word = "", is_first_a_question = false
  for at, role in roles {
    c = characters[at]
    if role is :dashed_digit { clause.has_dashed_number = true }
    if role is :in_word | :dashed_digit { word.push_char(c) }
    if role is :in_word | :dashed_digit | :ignored { continue }

    if not word.is_empty() { clause.words.push(Word { text: replace(edit word, "") }) }
    if role is :begins_word { word.push_char(c) }
    if role is :symbol {
      clause.words.push(Word {
        text: "{c}",
        is_lone_currency: signs.is_lone_currency(characters, at),
      })
    }

    if role is :ends_clause and not clause.words.is_empty() {
      signs.spread_lone_currencies(edit clause.words)
      found.push(replace(edit clause, Clause {}))
    }

    if c == '?' {
      if edit found.last() is some(last) {
        last.is_question = true
      } else {
        is_first_a_question = true
      }
    }
  }

  if is_first_a_question and not found.is_empty() { found[0].is_question = true }
  found
}
