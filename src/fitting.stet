// What it means for a reply to fit a stored group. Only claims use this, and it goes by the rows
// themselves, so that a slip in an index or in the sorter can't change it too.
import server/store
import ./groups { Group, GroupNumber, Place, Reader, Reading, Sorter }
import ./state { Answer, AnswerKey, GroupIndexes, GroupKey, QuestionKey, State }

pub type Groups = store.Table<GroupKey, Group, store.InMemory, GroupIndexes>

// What the service makes of the text that's stored for this reply.
pub spec fn reading_of(state: State, key: AnswerKey, answer: Answer) -> Reading? {
  question = try state.questions.row((key.0, key.1))
  Reader(question).read(try state.replies.row((key.2, answer.message)))
}

// The group is one of this question's, and the reply fits one of its rules.
pub spec fn fits(all: Groups, key: QuestionKey, number: GroupNumber, reading: Reading) -> Bool {
  all.row((key.0, number)) is some(group)
    and group.question == key.1
    and group.is_fitted_by(reading)
}

pub spec fn fits_plainly(
  all: Groups,
  key: QuestionKey,
  number: GroupNumber,
  reading: Reading,
) -> Bool {
  all.row((key.0, number)) is some(group)
    and group.question == key.1
    and group.is_plainly_fitted_by(reading)
}

pub spec fn fits_only(
  all: Groups,
  key: QuestionKey,
  number: GroupNumber,
  reading: Reading,
) -> Bool {
  opaque
  fits(all, key, number, reading) and every other: GroupNumber {
    if fits(all, key, other, reading) { other == number }
  }
}

// The reply fits this group and no other, and is plain by one of its rules.
pub spec fn is_plain_in(
  all: Groups,
  key: QuestionKey,
  number: GroupNumber,
  reading: Reading,
) -> Bool {
  opaque
  fits_only(all, key, number, reading) and fits_plainly(all, key, number, reading)
}

// The sorter has all the rules of this question's groups, and no others.
pub spec fn goes_by(sorter: Sorter, all: Groups, key: QuestionKey) -> Bool {
  opaque
  every number: GroupNumber, reading: Reading {
    sorter.fits(number, reading) == fits(all, key, number, reading)
      and sorter.fits_plainly(number, reading) == fits_plainly(all, key, number, reading)
  }
}

// Such a sorter picks a group exactly when the reply fits that one and no other.
pub proof fn sorts_rightly(
  sorter: Sorter,
  all: Groups,
  key: QuestionKey,
  reading: Reading,
  place: Place,
  is_plain: Bool,
) {
  require goes_by(sorter, all, key)
  require identical(place, sorter.place(reading)), is_plain == sorter.is_plain(reading)
  claim every number: GroupNumber {
    fits_only(all, key, number, reading) == (place == :sorted(number))
  }

  claim every number: GroupNumber {
    is_plain_in(all, key, number, reading) == (place == :sorted(number) and is_plain)
  }

  prove every number: GroupNumber {
    sorter.fits(number, reading) == fits(all, key, number, reading)
  }

  prove every number: GroupNumber {
    sorter.fits_plainly(number, reading) == fits_plainly(all, key, number, reading)
  }

  prove every number: GroupNumber {
    if sorter.fits_plainly(number, reading) { sorter.fits(number, reading) }
  }

  prove if place is :unsorted(numbers) and numbers.size >= 2 {
    fits(all, key, numbers[0], reading) and fits(all, key, numbers[1], reading)
  }
}
