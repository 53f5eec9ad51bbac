// What the catalog saves: the kinds of coat, and the finishes that are made of them.
import unicode
import ../share/tone { Tone }

// A form shows the message that follows each `where`.
pub type Name = Text
  where not it.is_blank() and it.char_count() <= 60, "Enter a name of up to 60 characters."

// Names have the same key if they differ only in capitals, spacing or invisible characters.
pub fn name_key(name: Str) -> Text {
  var visible = ""
  for char in name.chars {
    if not unicode.is_default_ignorable(char) { visible.push_char(char) }
  }

  unicode.name_key(unicode.words(visible).join(" "))
}

pub type DryingDays = Int where 0 <= it <= 365, "Enter a whole number from 0 to 365."

pub type KindId = Text

pub data CoatKind { name: Name, drying_days: DryingDays, tone: Tone }

pub type Description = Text where it.char_count() <= 300, "Keep it to 300 characters."

// A finish's coats, from the wood outward.
pub type Recipe = List<KindId> where 1 <= it.size <= 60, "A finish takes from 1 to 60 coats."

pub data Finish { name: Name, description: Description, recipe: Recipe }
