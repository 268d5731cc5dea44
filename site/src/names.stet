// Which spellings are one name.
import unicode

// Any run of spaces becomes one plain space, since a pasted name may have tabs or no-break spaces.
pub fn tidy(name: Str) -> Text {
  var spaced = ""
  for letter in unicode.trim(name).chars {
    spaced.push_char(if letter.is_space() { ' ' } else { letter })
  }

  spaced.split(' ').list().filter(word => word != "").join(" ")
}

// Two names are one team, season or player if this is the same for both.
pub fn name_key(name: Str) -> Text { unicode.name_key(with_plain_marks(tidy(name))) }

// Phones and word processors put curly apostrophes and long dashes in place of the plain ones.
pub fn with_plain_marks(name: Str) -> Text {
  name.replace("‘", "'").replace("’", "'").replace("–", "-").replace("—", "-")
}

pub fn differ_just_in_marks(one: Str, other: Str) -> Bool {
  name_key(one) == name_key(other) and unicode.name_key(tidy(one)) != unicode.name_key(tidy(other))
}
