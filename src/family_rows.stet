// What's saved about the family. A form shows the message that follows each `where`.
import time

pub type Name = Text
  where not it.is_blank() and it.char_count() <= 60, "Enter a name of up to 60 characters."

pub type Line = Text where it.char_count() <= 300, "Keep this to 300 characters."

// `zone` is the name of the family's time zone, such as America/New_York. The page has a type of
// its own for this, and party.stet says why.
pub data Party { honoree: Name, birthday: time.Date, zone: Text? = none }

pub data Branch { name: Name }

// Someone who joins by themselves is `waiting` until an organizer lets them in. Someone who is
// `invited` has `joined` as soon as they've chosen a password.
pub type Standing = waiting | invited | joined | removed

// What a relative says about themselves. Only their teammates and the organizers see `contact`.
pub data Profile { name: Name, about: Line = "", contact: Line = "" }

pub data Relative {
  profile: Profile,
  standing: Standing,
  branch_id: Text? = none,
  is_sitting_out: Bool = false,
  // An organizer can read every riddle, so this stays true even if they step down.
  has_organized: Bool = false,
}

// Their teammates can write to their email address until they give a better way to reach them.
pub fn Relative.new(name: Name, email: Str, standing: Standing) -> Relative {
  Relative { profile: Profile { name, contact: Line.of("{email}") else "" }, standing }
}

pub fn Relative.can_be_dealt(self) -> Bool {
  claim if result { @standing == :joined and @branch_id is not none }
  claim if @is_sitting_out or @has_organized { not result }
  claim result or @standing != :joined or @branch_id is none or @is_sitting_out or @has_organized

  @standing == :joined and @branch_id is not none and not @is_sitting_out and not @has_organized
}
