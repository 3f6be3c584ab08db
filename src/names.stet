// Members' names: how one is shown, which count as the same, and who may be given one.
import error
import unicode
import server/store
import ./state { State }

// A form shows the message that follows each `where`.
pub type UserName = Text
  where not it.is_blank() and it.char_count() <= 100, "Enter a name of up to 100 characters."

// ## Showing a name

// Every name that's shown comes from here. What only sets the direction of text is left out, or
// U+202E and "nimdA" would be drawn as "Admin".
pub fn name_of(db: State, user_id: Str) -> Text {
  saved: Text = db.names.get(user_id) else ""
  unicode.split_where(saved, sets_direction).join("")
}

fn sets_direction(c: Char) -> Bool {
  c is '\u{61c}' | '\u{200e}' | '\u{200f}' | '\u{202a}'..='\u{202e}' | '\u{2066}'..='\u{2069}'
}

// ## Telling names apart

// Two names count as the same if they have the same key. It keeps only the visible letters and
// digits, with their accents and vowel signs, and leaves out case.
pub fn name_key(name: Str) -> Text {
  var kept = "", is_at_letter = false
  for c in name.chars {
    if is_invisible(c) { continue }
    match unicode.mark_category(c) {
      none => is_at_letter = unicode.is_word_char(c)
      some(:enclosing_mark) => continue
      some(_) => {}  // An accent goes with what it's drawn on.
    }

    if is_at_letter { kept.push_char(c) }
  }

  unicode.name_key(kept)
}

fn is_invisible(c: Char) -> Bool {
  not unicode.is_printable(c) or unicode.is_default_ignorable(c) or blanks.has(c)
}

// These draw nothing, though Unicode counts them as ordinary letters, marks or symbols.
const blanks: [Char] = [
  '\u{2800}',   // Braille pattern blank
  '\u{2d7f}',   // Tifinagh consonant joiner
  '\u{fffc}',   // Object replacement character
  '\u{1107f}',  // Brahmi number joiner
  '\u{13441}',  // Egyptian hieroglyph full blank
  '\u{13442}',  // Egyptian hieroglyph half blank
  '\u{16fe4}',  // Khitan small script filler
  '\u{1bc9d}',  // Duployan thick letter selector
  '\u{1d159}',  // Musical symbol null notehead
]

// This isn't unique, because accounts that an earlier release saved may share a name.
pub data NameIndexes { folded: store.Index<Text> }

pub NameIndexes is store.Indexes<Text, UserName> {
  fn add_keys(edit self, _id: Text, name: UserName) { @folded.add(name_key(name)) }
}

fn count_named(db: State, name: Str) -> Int { db.names.count_by(it => it.folded, name_key(name)) }

// ## Giving a name

const admin_name = "Admin"

// UserName can't require this, since an earlier release saved names that have no letter or digit.
pub fn check_readable(name: Str) {
  if name_key(name).is_empty() {
    fail error.with_field(error.bad_request("A name needs at least one letter or digit."), "name")
  }
}

// Gives an account the name that was typed for it, in place of any that it had.
pub fn give_name(edit db: State, user_id: Str, name: UserName) {
  // It keeps its own, even one that wouldn't be given today.
  if db.names.get(user_id) == name { return }

  check_readable(name)
  db.names.remove(user_id)
  if count_named(db, name) > 0 or name_key(name) == name_key(admin_name) {
    fail error.with_field(error.bad_request("That name is taken. Choose another."), "name")
  }

  db.names.insert(user_id, name)
}

// Returns the first of "Admin", "Admin 2" and so on that nobody has.
pub fn free_admin_name(db: State) -> UserName {
  var name: UserName = admin_name, number = 1
  while count_named(db, name) > 0 {
    number += 1
    name = "{admin_name} {number}"
  }

  name
}
