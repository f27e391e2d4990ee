// What a manager asks, and the texts that people write.
import json { Json }
import sha256
import unicode
import server/store

pub fn is_written(text: Str, max_characters: Int) -> Bool {
  text.char_count() <= max_characters and not unicode.trim(text).is_empty()
}

pub type Name = Text where is_written(it, 200), "needs 1 to 200 characters"

// A question, or a manager's note or reminder.
pub type LongText = Text where is_written(it, 4_000), "needs 1 to 4,000 characters"

// A reply, a client's note, or a rule's wording.
pub type ShortText = Text where is_written(it, 2_000), "needs 1 to 2,000 characters"

pub type Choices = List<Name> where it.size <= 20 and all_differ(it), "needs up to 20 that differ"

fn all_differ(names: [Name]) -> Bool {
  Set.of(names.map(name => unicode.name_key(name))).size == names.size
}

// The choices are shown with the text. A client may state one, or write anything else.
// `revision` is how many times the text has been changed.
pub data Question { text: LongText, choices: Choices = [], revision: Int = 0 }

pub Question is Json { skip revision }
pub Question is store.Row

// Two texts have the same fingerprint if they differ only in case and spacing.
pub fn fingerprint(text: Str) -> [u8; 32] {
  sha256.sha256(unicode.words(unicode.name_key(text)).join(" ").bytes)
}
