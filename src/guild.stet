// A guild and its roster. People are known by their account ids.
import ./giant { Name }

pub const max_roster = 100  // members and invitations together

pub type Hour = Int where 0 <= it <= 23

pub data Guild {
  name: Name,
  night_hour: Hour,  // when night falls on its raids, in UTC
  founder: Text,
  members: List<Text>,  // longest-serving first
  invited: List<Text> = [],
}

// The longest-serving member leads, so a guild always has a leader until it's empty.
pub fn Guild.is_led_by(self, id: Str) -> Bool { @members.first() is some(first) and first == id }

pub fn Guild.lists(self, id: Str) -> Bool { @members.has(id) or @invited.has(id) }

// Returns false if the roster is full. Inviting someone who's already on it changes nothing.
pub fn Guild.invite(edit self, id: Str) -> Bool {
  if @lists(id) { return true }
  if @members.size + @invited.size >= max_roster { return false }
  @invited.push(id)
  true
}

// Returns false unless they've been invited.
pub fn Guild.admit(edit self, id: Str) -> Bool {
  at = @invited.find(id) else return false
  @members.push(@invited.remove(at))
  true
}

// Takes away a membership or an invitation. A leader's invitations end when the leader goes.
pub fn Guild.remove(edit self, id: Str) {
  if @is_led_by(id) { @invited.clear() }
  @members.retain(member => member != id)
  @invited.retain(invitee => invitee != id)
}
