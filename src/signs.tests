// Tries minus signs, dashes and currency signs in many places, by what the reply then fits.
import ./groups { Reader, Rule, earns, fits }
import ./question { Question }

const leads: [Str] = ["", "We want ", "We want", "Hi, ", "(we)", "-", "−", "5%", "5 "]
const spaces: [Str] = ["", " ", "   ", "\t", "\u{a0}", "\n"]

type Positive = u16 where it > 0

fn amounts(whole: Positive) -> List<Text> {
  ["{whole}", "{whole}.5%", ".{whole % 100}1", "${whole}", "€ {whole}", "¥{whole}", "({whole}%)"]
}

test "a true minus sign before a number is never dropped, and spaces after it don't matter" (
  whole: Positive,
) {
  reader = Reader(Question { text: "Well?" })
  for lead in leads {
    for amount in amounts(whole) {
      for space in spaces {
        (signed, unsigned) = ("{lead}−{space}{amount}", "{lead} {amount}")
        expect reader.read(signed) == reader.read("{lead}−{amount}")
        expect not fits(Rule { min: 0 }, signed)
        expect not earns(Rule { wording: unsigned }, signed)

        // Wordings are alike however often a word is repeated, and a minus sign may be one.
        expect not fits(Rule { wording: unsigned.replace("−", "") }, signed)
        expect not fits(Rule { choice: unsigned }, signed, [unsigned])
      }
    }
  }
}

test "any other dash before a number is its minus, or keeps it from being plain for a range" (
  whole: Positive,
) {
  for lead in ["", "We want ", "We want", "Hi, ", "(we)"] {
    for dash in ["-", "–", "—", "--"] {
      for amount in amounts(whole) {
        for space in spaces {
          expect not earns(Rule { min: 0 }, "{lead}{dash}{space}{amount}")
        }
      }
    }
  }
}

test "a dash that may be a bullet doesn't change what fits, or what's plain for other rules" (
  whole: Positive,
) {
  for dash in ["- ", "– ", "—", "--"] {
    for amount in amounts(whole) {
      expect fits(Rule { min: 0 }, "{dash}{amount}")
      expect earns(Rule { wording: amount }, "{dash}{amount}")
      expect earns(Rule { choice: amount }, "{dash}{amount}", [amount])
      expect earns(Rule { choice: "Yes", min: 0 }, "Yes {dash}{amount}", ["Yes"])
    }
  }
}

test "a dash that isn't before a number leaves it plain" {
  dash = each("-", "–", "—", "−")
  expect earns(Rule { min: 1 }, each("Hi {dash} we have 45", "45 {dash} thanks", "45 {dash}"))
}

const currencies: [Str] = ["£", "€", "$", "¥", "₹"]

// Each has a place for a sign that's beside no number, and any number is written as N.
const lone_places: [Str] = [
  "_",
  "Bill us in _",
  "_ for the medical and dental plans",
  "Bill in US_",
  "Bill_us",
  "Bill Q3 _",
  "N in _",
  "_ for N",
  "_, N",
  "N. _",
  "_\nN",
  "_/N",
  "_ $N",
  "N% _",
]

test "a currency sign that's beside no number is never dropped" (whole: Positive) {
  for place in lone_places {
    text = place.replace("N", "{whole}")
    for sign in currencies {
      signed = text.replace("_", sign)
      expect earns(Rule { wording: signed }, "Thanks, {signed}")
      expect earns(Rule { choice: signed }, "Thanks, {signed}", [signed])
      expect not earns(Rule { min: 0 }, signed)
      expect not earns(Rule { choice: "Yes" }, "Yes, {signed}", ["Yes"])
      expect not earns(Rule { choice: "Yes", min: 0 }, "Yes, {signed}", ["Yes"])
      for other in currencies.filter(other => other != sign) + [" "] {
        example = "Thanks, {text.replace("_", other)}"
        expect not fits(Rule { wording: example }, signed)
        expect not earns(Rule { choice: example }, signed, [example])
      }
    }
  }
}

test "a currency sign that's beside a number is that number's" (whole: Positive) {
  for number in ["{whole}", "-{whole}", "−{whole}.5", ".{whole % 100}1", "1,{whole % 900 + 100}"] {
    for sign in currencies {
      for space in ["", " ", "  ", "\u{a0}"] {
        for text in ["{sign}{space}{number}", "{number}{space}{sign}"] {
          expect earns(Rule { max: 100_000 }, "It's {text}, thanks")
          expect earns(Rule { choice: "Yes", max: 100_000 }, "Yes, {text}", ["Yes"])
          expect earns(Rule { wording: number }, text) == (sign is "£" | "€" | "$")
        }
      }
    }
  }
}

test "a currency sign that's alone in a clause counts as alone wherever that clause has it" {
  expect earns(Rule { choice: "¥500 in ¥" }, "¥/500 in ¥", ["¥500 in ¥"])
  expect not earns(Rule { choice: "¥500" }, "¥/500", ["¥500"])
}
