// Finds the groups among replies that fit none yet. `loose` is those replies, and `sorted` is the
// ones that the service has already put in a group. None of those may fit a new group too, or it
// would have to leave its own and wait.
import unicode
import ./groups { Reading, Rule }
import ./question { ShortText }
import ./stated { Number }

pub data Sample { text: ShortText, reading: Reading }
pub data Suggestion { name: Text, rule: Rule }

// Takes the reply that the most others are like as a group's example, and repeats with the rest.
// A reply that's like no other doesn't make a group.
pub fn by_wording(loose: [Sample], sorted: [Reading], limit: Int) -> List<Suggestion> {
  var alike = List.filled(loose.size, List<Int>())
  for second in 0..loose.size {
    for first in 0..second {
      if loose[first].reading.wording.is_like(loose[second].reading.wording) {
        alike[first].push(second)
        alike[second].push(first)
      }
    }
  }

  var examples = List.filled_by(loose.size, i => i).filter(i => {
    not alike[i].is_empty()
      and not sorted.any(other => other.wording.is_like(loose[i].reading.wording))
  })

  var is_grouped = List.filled(loose.size, false), found = List<Suggestion>()
  while found.size < limit {
    examples.retain(i => not is_grouped[i] and alike[i].any(other => not is_grouped[other]))
    best = examples.min_by(
      i => (-alike[i].count(other => not is_grouped[other]), loose[i].text.size)
    ) else break
    is_grouped[best] = true
    for other in alike[best] { is_grouped[other] = true }
    found.push(Suggestion {
      name: name_from(loose[best].text),
      rule: Rule { wording: loose[best].text },
    })
  }

  found
}

fn name_from(text: Str) -> Text { unicode.words(text).join(" ").first_bytes(80) }

// `count` is how many replies it holds. `floor` is how many of the sorted replies' numbers are
// below it, so two bands with the same floor have none of those between them.
data Band { low: Number, high: Number, count: Int, floor: Int }

// On this scale, 10 to 20 is about as wide as 1,000 to 2,000.
fn scaled(number: Number) -> F64 {
  value = F64(number.units) / 10_000.0
  if value < 0.0 { -(1.0 - value).ln() } else { (1.0 + value).ln() }
}

// Starts with a band for each number, and joins the two that make the narrowest one until only
// `limit` are left. A reply with several numbers isn't counted.
pub fn by_number(loose: [Sample], sorted: [Reading], limit: Int) -> List<Suggestion> {
  taken = sorted.filter_map(reading => reading.numbers.first())
  values = loose.filter_map(sample => if sample.reading.numbers is [only] and not taken.has(only) {
    some(only)
  } else {
    none
  })

  var bands = List<Band>()
  for value in values.sorted() {
    if edit bands.last() is some(last) and last.high == value {
      last.count += 1
    } else {
      bands.push(Band {
        low: value,
        high: value,
        count: 1,
        floor: taken.count(other => other < value),
      })
    }
  }

  while bands.size > limit {
    joinable =
      List.filled_by(bands.size - 1, i => i).filter(i => bands[i].floor == bands[i + 1].floor)
    at = joinable.min_by(i => scaled(bands[i + 1].high) - scaled(bands[i].low)) else break
    next = bands.remove(at + 1)
    bands[at].high = next.high
    bands[at].count += next.count
  }

  largest = bands.sorted_by(band => -band.count).first_items(limit).sorted_by(band => band.low)
  largest.map(band => {
    name = if band.low == band.high {
      shown(band.low)
    } else {
      "{shown(band.low)} to {shown(band.high)}"
    }

    Suggestion { name, rule: Rule { min: band.low, max: band.high } }
  })
}

fn shown(number: Number) -> Text { number.text().without_trailing_zeros() }
