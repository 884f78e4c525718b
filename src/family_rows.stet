// What's saved about the family. A form shows the message that follows each `where`.

pub type Name = Text
  where not it.is_blank() and it.char_count() <= 60, "Enter a name of up to 60 characters."

// Someone who joins by themselves is `waiting` until an organizer lets them in. Someone who is
// `invited` has `joined` as soon as they've chosen a password.
pub type Standing = waiting | invited | joined | removed

pub data Relative {
  name: Name,
  standing: Standing,
  // An organizer can read every riddle, so this stays true even if they step down.
  has_organized: Bool = false,
}
