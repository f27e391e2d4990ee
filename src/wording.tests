fn alike(first: Str, second: Str) -> Bool {
  Wording(clauses.split(first)).is_like(Wording(clauses.split(second)))
}

test "replies that say the same are alike" {
  expect alike(
    "The premiums are too high",
    each(
      "Premium's way too HIGH!",
      "Too high, those premiums",
      "Hi, our premiums are too high this year. Thanks",
    ),
  )
  expect alike("We won't be renewing", each("We are not going to renew", "No renewal"))
  expect alike("We're shopping around", "Still shopping around")
  expect alike("Dropping dental", "Please drop dental")
  expect alike("We will", "we will.")
}

test "replies that share words but differ in meaning aren't" {
  plan = "renew the medical and dental plans"
  expect not alike(
    plan,
    each("don't {plan}", "maybe {plan}", "{plan}?", "{plan} later", "cancel: {plan}"),
  )
  expect not alike("Keep medical, dental and vision", "Drop medical, dental and vision")
  expect not alike("Renew dental, not vision", "Renew vision, not dental")
  expect not alike("Move from the PPO to the HMO", "Move from the HMO to the PPO")
  expect not alike("We have 50 staff", each("We have 500 staff", "We have 50+ staff"))
  expect not alike("Dental", "Dental and vision")
  expect not alike("We will", "You will")
  expect not alike("...", "!")
}

// Each line has the forms of one word.
const deciding_forms = """
  cancel cancels canceling cancelling canceled cancelled cancellation cancellations cancelation
  drop drops dropping dropped
  stop stops stopping stopped
  end ends ending ended
  terminate terminates terminating terminated
  leave leaves leaving
  stay stays staying stayed
  keep keeps keeping
  add adds adding added
  remove removes removing removed removal
  switch switches switching switched
  change changes changing changed
  decline declines declining declined
  refuse refuses refusing refused refusal
  reject rejects rejecting rejected
  delay delays delaying delayed
  postpone postpones postponing postponed
  wait waits waiting waited
  lower lowers lowering lowered
  increase increases increasing increased
  decrease decreases decreasing decreased
  reduce reduces reducing reduced
  raise raises raising raised
  """

const other_forms = """
  defer defers deferring deferred deferral
  transfer transfers transferring transferred
  prefer prefers preferring preferred
  refer refers referring referred referral
  occur occurs occurring occurred
  incur incurs incurring incurred
  recur recurs recurring recurred
  travel travels traveling travelling travelled
  control controls controlling controlled
  enrol enroll enrolls enrolling enrolled
  install installs installing installed
  bill bills billing billed
  fill fills filling filled
  file files filing filed
  refill refilling
  refile refiling
  starring starred
  staring stared
  daniel
  danielle
  """

test "two words are alike exactly if they're forms of one" {
  families = deciding_forms.lines() + other_forms.lines()
  for one in families {
    for other in families {
      for first in one.words() {
        for second in other.words() {
          expect (first, second, alike(first, second)) == (first, second, one == other)
        }
      }
    }
  }
}

test "a word that wordings have to agree on counts in any form, wherever it's put" {
  words = """
    {deciding_forms}
    kept left termination terminations rejection postponement reduction
    yes later next more less fewer higher too never nothing maybe unless
    """

  plans = "the medical and dental plans"
  var ignored = List<Text>()
  for word in words.words() {
    for form in [Text(word), "{word}'s", word.upper_ascii()] {
      texts = ["{form} {plans}", "{plans} {form}", "{plans}, {form}"]
      if texts.any(text => alike(text, plans)) { ignored.push(form) }
    }
  }

  expect ignored == []
}

// The ways to lead up to some words. A `loose_no` may answer the question, or deny those words.
type Lead = nothing | denial | answer | loose_no

// Each picks a filler.
type Padding = List<u8> where it.size <= 3

fn padded(padding: Padding) -> Text {
  all = fillers.keys() + ["we're", "I've"]
  padding.map(pick => all[Int(pick) % all.size]).join(" ")
}

fn Lead.before(self, words: Str, is_casual: Bool, padding: Padding) -> Text {
  (no, between) = (if is_casual { "Nope" } else { "No" }, padded(padding))
  match self {
    :nothing => "{between} {words}"
    :denial if padding.is_empty() => "{no} {words}"
    :denial => "We {if is_casual { "won't" } else { "never" }} {between} {words}"
    :answer => "{no}, {between} {words}"
    :loose_no => "{no} {if padding.is_empty() { "we" } else { between }} {words}"
  }
}

test "whatever the fillers, wordings are alike only if their no does the same job" (
  first: (Bool, Padding),
  second: (Bool, Padding),
) {
  for words in ["renew the dental plan", "won't", "never renew", "after March", "50", "👍"] {
    for one in Lead.all {
      for other in Lead.all {
        // "No, we won't" says no more than "We won't".
        only_repeats = words == "won't" and [one, other].all(lead => lead is :nothing | :answer)
        expect alike(one.before(words, first.0, first.1), other.before(words, second.0, second.1))
          == (one == other or only_repeats)
      }
    }
  }
}

test "a loose no has to be before the same word in both" {
  expect not alike("No we keep dental, not vision", "No we keep dental, no we want vision")
  expect not alike("No we want dental, not vision", "Not dental, no we want vision")
}

test "a no with only fillers after it is like any other" {
  expect alike("No, too dear", each("No thank you, too dear", "Nope we will. Too dear"))
}

test "no letter, digit, symbol or question mark is lost, wherever it's put" {
  text = "We'll ask O'Brien, it's 1'200 (or -5%)."
  for at in 0..=text.size {
    for added in ["x", "7", "👍", "?"] {
      changed = "{text[..at]}{added}{text[at..]}"
      expect terms_of(clauses.split(changed)) != terms_of(clauses.split(text))
    }
  }
}

test "likeness goes both ways, and words are like themselves" (first: Text, second: Text) {
  expect alike(first, second) == alike(second, first)
  expect alike(first, first) == not clauses.split(first).is_empty()
}

test "adds_little agrees with sets, for every two sets of up to seven terms" {
  subsets = List.filled_by(
    128,
    bits => List.filled_by(7, i => u64(i)).filter(i => ((bits >> Int(i)) & 1) == 1),
  )
  for shorter in subsets {
    for longer in subsets.filter(subset => subset.size >= shorter.size) {
      expected = shorter.all(term => longer.has(term))
        and longer.size <= shorter.size + 3
        and 3 * shorter.size >= 2 * longer.size
      expect adds_little(shorter, longer) == expected
    }
  }
}
