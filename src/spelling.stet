// How properties and values are spelled when they're saved and compared, so that two ways of typing
// one of them can't hide a conflict.
import unicode
import ./inputs { Line }

// ## Values

// A value's case counts, since it may be a formula in which x and X differ.
pub fn normal_value(typed: Str) -> Text { unicode.words(typed).join(" ") }

expect normal_value(" C2  x\tC2 ") == "C2 x C2"

// ## Properties

// A property as a member sends it in a claim.
pub type TypedProperty = Line
  where not normal_property(it).is_empty(), "must have a visible character"

// A property as it's listed, and as an editor sends it back in a ruling. That can be longer than
// the Line that was typed, as "ß" becomes "ss".
pub type ListedProperty = Text
  where not unicode.trim(it).is_empty() and it.char_count() <= 800,
    "must have 1 to 800 characters, and not be blank"

// Pasted text can have invisible characters, such as soft hyphens, which mustn't hide a conflict.
// releases.stet has this rule in SQL, for saved properties, so a change here needs a step there.
pub fn normal_property(typed: Str) -> Text {
  visible = unicode.split_where(typed, c => is_invisible(c)).join("")
  without_spaces_by_punctuation(unicode.name_key(visible))
}

expect normal_property("Class  Number ") == "class number"
expect normal_property("R ( 7 )") == "r(7)"

// Control characters count, apart from those that are spaces, and NUL, which is refused.
fn is_invisible(c: Char) -> Bool {
  is_control = Int(c) is 0x01..=0x1f | 0x7f..=0x9f
  (is_control and not c.is_space()) or unicode.is_default_ignorable(c)
}

// ASCII's 32 punctuation marks and symbols.
const punctuation = ascii_set_where(c => c is '!'..='/' | ':'..='@' | '['..='`' | '{'..='~')

fn without_spaces_by_punctuation(text: Str) -> Text {
  var joined = ""
  for word in unicode.words(text) {
    if joined.bytes.last() is some(last)
        and not punctuation.has(last)
        and not punctuation.has(word[0]) {
      joined.push(' ')
    }

    joined.add(word)
  }

  unicode.nfc(joined)  // A space may have kept "=" from a combining slash, with which it's "≠".
}
