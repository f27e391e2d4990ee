// Decides whether two replies are worded alike. They are if one says all that the other does and
// little more, and they agree on each word that could reverse the meaning.
import fnv
import unicode
import ./clauses { Clause, Word, word_set }

const fillers = word_set("""
  a an the i we us our my me you your it its this that these those is are am was were be been
  being do does did have has had will would shall to of for in on at as with and so just
  really very quite way much far like want going think please thanks thank hi hello dear there
  """)

// Each of these belongs with the next word, so "from PPO to HMO" isn't "from HMO to PPO".
pub type Link = from | than | over | instead | before | after

const deciding_words = """
  yes cancel drop stop end terminate leave stay keep add remove switch change decline refuse reject
  delay postpone later wait next more less fewer higher lower too increase decrease reduce raise
  kept left termination rejection postponement reduction
  """

const deciding_stems = Set.of(deciding_words.words().map(word => Text(stem(word))))

// These may double their last letter before an ending. They're listed since the spelling doesn't
// tell: "filling" isn't "filing", and "refilling" isn't "refiling".
const doubling_verbs = word_set("""
  cancel defer transfer prefer refer occur incur recur travel control enrol
  """)

const max_extra_terms = 3

// `terms` has a hash of each meaningful word, in rising order. `stance` is one hash of the terms
// that have to agree exactly: negations, hedges, numbers, symbols and deciding words. `sequence` is
// one hash of them all as they were written, so equal wordings have their words in the same order.
// It comes first, so that `==` seldom has to go further.
pub type Wording { sequence: u64, stance: u64, terms: List<u64> }

pub Wording is Equal

// Gives "renew", "renews", "renewing" and "renewal" one form.
fn stem(word: Str) -> Str {
  root = without_ending(word)
  if root is "cancellation" | "cancelation" { return "cancel" }
  if not root.ends_with("ll") and not root.ends_with("rr") { return root }
  verb = root[..root.size - 1]
  if doubling_verbs.has(verb) { verb } else { root }
}

fn without_ending(word: Str) -> Str {
  var root = word
  if root.size > 3 and not root.ends_with("ss") { root = root.trim_suffix("s") }
  for ending in ["ing", "ed", "al", "e"] {
    if root.strip_suffix(ending) is some(rest) and rest.size >= 3 {
      is_doubled = rest.ends_with("pp") or rest.ends_with("tt") or rest.ends_with("nn")
      return if is_doubled { rest[..rest.size - 1] } else { rest }
    }
  }

  root
}

// Gives "we'll" as "we", and leaves "o'brien" whole.
fn without_contraction(word: Str) -> Str {
  var root = word
  for ending in ["'ve", "'s", "'re", "'ll", "'d", "'m"] { root = root.trim_suffix(ending) }
  root
}

fn is_deciding(word: Str, root: Str) -> Bool {
  not word.chars.all(c => unicode.is_letter(c))
    or deciding_stems.has(root)
    or clauses.is_hedge(word)
    or clauses.is_negation(word)
}

// A word that belongs with the next meaningful one.
pub type Modifier = negation | loose_no | link(Link)

// A meaningful word's stem, with the modifiers that lead up to it. The word is empty if their
// clause ended first.
pub data Term { modifiers: List<Modifier> = [], word: Word, is_deciding: Bool = true }

// Returns the meaningful words, in the order that they were written.
pub fn terms_of(all: [Clause]) -> List<Term> {
  var terms = List<Term>()
  for clause in all {
    var pending = List<Modifier>()
    for at, written in clause.words {
      word = without_contraction(written.text)
      if fillers.has(word) { continue }

      if clauses.is_negation(written.text) {
        pending.push(if starts_with_loose_no(clause.words[at..]) { :loose_no } else { :negation })
      } else if Link.from_name(word) is some(link) {
        pending.push(:link(link))
      } else {
        root = stem(word)
        terms.push(Term {
          is_deciding: not pending.is_empty() or is_deciding(word, root),
          modifiers: replace(edit pending, []),
          word: Word { ..written, text: root },
        })
      }
    }

    if not pending.is_empty() {
      terms.push(Term { modifiers: pending, word: Word { text: "" } })
    }

    if clause.is_question { terms.push(Term { word: Word { text: "?" } }) }
  }

  terms
}

// A "no" is loose if fillers part it from the next meaningful word. "No we are cancelling" may lack
// a comma, so it isn't like "not cancelling".
fn starts_with_loose_no(words: [Word]) -> Bool {
  words[0].text is "no" | "nope"
    and words[1..].find_where(word => not fillers.has(without_contraction(word.text))) is some(gap)
    and gap > 0
}

fn Modifier.label(self) -> Str {
  match self {
    :negation => "not"
    :loose_no => "no"
    :link(link) => link.name
  }
}

fn Term.hash(self) -> u64 {
  var hash = fnv.hash_64(@word.text.bytes)
  for modifier in @modifiers { hash = fnv.hash_64(modifier.label(), fnv.hash_64(" ", hash)) }
  hash
}

fn as_set(take hashes: List<u64>) -> List<u64> {
  hashes.sort()
  hashes.dedup()
  hashes
}

fn combined(hashes: [u64]) -> u64 {
  var all = fnv.hash_64([])
  for hash in hashes { all = fnv.hash_64(hash.le_bytes(), all) }
  all
}

pub fn Wording.new(all: [Clause]) -> Wording { Wording.with_terms(all, terms_of(all)) }

// This is for a caller that already has `terms_of(all)`.
pub fn Wording.with_terms(all: [Clause], take terms: List<Term>) -> Wording {
  // In a reply such as "We will", the fillers are all there is to go by.
  if terms.is_empty() {
    terms = all.flat_map(clause => clause.words).map(word => Term { word })
  }

  hashes = terms.map(term => term.hash())
  var deciding = List<u64>()
  for at, term in terms {
    if term.is_deciding { deciding.push(hashes[at]) }
  }

  Wording { sequence: combined(hashes), stance: combined(as_set(deciding)), terms: as_set(hashes) }
}

pub fn Wording.is_empty(self) -> Bool { @terms.is_empty() }

pub fn Wording.is_like(self, other: Wording) -> Bool {
  claim never panics
  claim terminates

  if @stance != other.stance or @is_empty() { return false }
  if @terms.size <= other.terms.size {
    adds_little(@terms, other.terms)
  } else {
    adds_little(other.terms, @terms)
  }
}

// Returns whether `longer` is `shorter` with a few more terms, and at most half as many again.
fn adds_little(shorter: [u64], longer: [u64]) -> Bool {
  extra = longer.size - shorter.size
  if extra > max_extra_terms or 2 * extra > shorter.size { return false }
  if extra == 0 { return shorter == longer }

  var matched = 0
  for at, term in longer {
    if matched == shorter.size { break }
    if shorter[matched] == term { matched += 1 } else if at - matched >= extra { return false }
  }

  true
}
