// What the catalog saves: the kinds of coat, and the finishes that are made of them.
import ../share/tone { Tone }

// A form shows the message that follows each `where`.
pub type Name = Text
  where not it.is_blank() and it.char_count() <= 60, "Enter a name of up to 60 characters."

pub type DryingDays = Int where 0 <= it <= 365, "Enter a whole number from 0 to 365."

pub type KindId = Text

pub data CoatKind { name: Name, drying_days: DryingDays, tone: Tone }
