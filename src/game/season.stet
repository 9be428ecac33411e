// A season's calendar.
import error

pub const max_fortnights = 13  // Half a year.
pub const max_players = 30

pub type Fortnights = Int where 1 <= it <= max_fortnights
pub type Name = Text where not it.is_blank() and it.char_count() <= 80, "must be 1 to 80 characters"

// What a request may send. A saved Name needn't be plain, since older ones weren't checked.
pub type NewName = Name
  where is_plain(it), "can't have a control character, a line separator or a direction mark"

// Whether it's safe to show on another player's screen. `Char.is_unsafe_to_print` isn't used, since
// it also refuses some private-use characters.
pub fn is_plain(text: Str) -> Bool { not text.chars.any(c => controls_a_screen(Int(c))) }

table controls_a_screen(code: Int) -> Bool {
  0x00..=0x1f or 0x7f..=0x9f => true                                       // Control characters.
  0x2028 or 0x2029           => true                                       // Line separators.
  0x61c or 0x200e or 0x200f or 0x202a..=0x202e or 0x2066..=0x2069 => true  // Direction marks.
  else                       => false
}

pub data Season {
  title: Name,
  invite: Text,
  fortnights: Fortnights,
  trucks_sent: Size = 0,
  is_record_open: Bool = false,
} where trucks_sent <= fortnights and (trucks_sent == fortnights or not is_record_open)

pub type Phase = gathering | trading | ended | record_open

pub fn Season.phase(self) -> Phase {
  if @is_record_open { return :record_open }
  if @trucks_sent == @fortnights { return :ended }
  if @trucks_sent == 0 { :gathering } else { :trading }
}

pub fn Season.check_is_gathering(self) {
  if @phase() is not :gathering {
    fail error.conflict("the first truck has already come", code: "season_started")
  }
}

// The truck that players are ordering for, counting from 1.
pub fn Season.next_truck(self) -> Int? {
  if @trucks_sent < @fortnights { @trucks_sent + 1 } else { none }
}

// Returns the next truck.
pub fn Season.check_has_next(self) -> Int {
  @next_truck() else fail error.conflict("the season has ended", code: "season_ended")
}

// Requests name their truck, so that a late or repeated one can't land on the following fortnight.
pub fn Season.check_is_next(self, truck: Int) {
  next = @check_has_next()
  if truck != next {
    fail error.conflict("the next truck is number {next}", code: "wrong_truck")
  }
}
