// The words that teachers choose: a student's name, and the id of a game or an assessment.

pub type Name = Text where is_word(it)
pub type EntryId = Text where is_word(it)

// There are no capitals, so that one student can't be both "Ann" and "ann".
fn is_word(text: Str) -> Bool {
  1 <= text.size <= 32 and text.bytes.all(c => c is 'a'..='z' | '0'..='9' | '-' | '_' | '.')
}
