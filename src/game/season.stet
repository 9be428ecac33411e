// A season's calendar.

pub const max_fortnights = 13  // Half a year.

pub type Fortnights = Int where 1 <= it <= max_fortnights
pub type Name = Text where not it.is_blank() and it.char_count() <= 80, "must be 1 to 80 characters"

pub data Season { title: Name, invite: Text, fortnights: Fortnights, trucks_sent: Size = 0 }
  where trucks_sent <= fortnights
