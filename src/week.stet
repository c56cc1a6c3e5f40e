// A raid's calendar, and what the giant learns each night. Nothing runs at nightfall: whoever next
// looks at the raid brings its Week up to date, so no night is missed while the server is down.
import server/store
import ./giant { OpeningKind }
import ./guild { Hour }
import ./tactics { Tactic, Tally }

pub const days_in_raid = 7

// `blows` are those of the day that it ended.
pub data Night { at: Moment, blows: Tally, braced_against: Tactic? }

pub type Week {
  pub readonly now: Moment,  // the latest time seen, so that setting the clock back undoes nothing
  pub readonly next_night: Moment,
  pub readonly nights: List<Night> = [],  // those that have passed
  pub readonly today: Tally = Tally {},
}
  // Every night that followed a blow left the giant braced against that day's commonest tactic.
  claim every night in @nights {
    if night.blows.commonest() is some(tactic) { night.braced_against == tactic }
  }

pub Week is store.Row

// The first day lasts at least 24 hours, so that every shift gets its visit.
pub fn Week.new(start: Moment, night_hour: Hour) -> Week {
  claim result.now == start and result.nights.is_empty() and result.today == Tally {}

  // A Moment's arithmetic is clamped 18,000 years from 1970, so this stops short of that.
  claim if (start - Moment.epoch()).abs() < 24h * 365 * 17_000 {
    start + 24h <= result.next_night < start + 48h
      and result.next_night - result.next_night.round_down(24h) == 1h * night_hour
  }

  offset = 1h * night_hour
  Week { now: start, next_night: (start + 24h - offset).round_up(24h) + offset }
}

pub fn Week.is_over(self) -> Bool { @nights.size >= days_in_raid }

// From 1 to 7.
pub fn Week.day(self) -> Int { min(@nights.size + 1, days_in_raid) }

pub fn Week.last_night(self) -> Moment { @next_night + 24h * (days_in_raid - 1 - @nights.size) }

pub fn Week.braced_against(self) -> Tactic? { (try @nights.last()).braced_against }

// After a day without a blow, the giant stays as it was.
pub fn Week.brace_tonight(self) -> Tactic? { @today.commonest() else @braced_against() }

pub fn Week.note_blow(edit self, using: [OpeningKind]) { @today.add_blow(using) }

pub fn Week.advance(edit self, now: Moment) {
  // No night that's due is left out.
  claim @now == max(old @now, now) and (@nights.size >= 7 or @now < @next_night)
  claim @has_waited_since(old self)

  @now = max(@now, now)
  while not @is_over() and @next_night <= @now {
    @nights.push(Night { at: @next_night, blows: @today, braced_against: @brace_tonight() })
    @today = Tally {}
    @next_night += 24h
  }
}

// The seventh night hasn't come by this time.
pub spec fn Week.lasts_past(self, time: Moment) -> Bool {
  @nights.size < 7 and time < @next_night + 24h * (6 - @nights.size)
}

// Nothing but nights has happened since `earlier`. They came a day apart, none of them early, and
// there's no eighth. The first took that day's tally, and each day after it began at nothing.
pub spec fn Week.has_waited_since(self, earlier: Week) -> Bool {
  first = earlier.nights.size
  brace = earlier.today.commonest() else earlier.nights.last()?.braced_against
  earlier.nights.is_prefix_of(@nights)
    and @nights.size <= max(first, 7)
    and @next_night == earlier.next_night + 24h * (@nights.size - first)
    and @today == (if @nights.size == first { earlier.today } else { Tally {} })
    and every at in first..@nights.size {
      @nights[at].at == earlier.next_night + 24h * (at - first)
        and @nights[at].at <= @now
        and @nights[at].blows == (if at == first { earlier.today } else { Tally {} })
        and @nights[at].braced_against == brace
    }
}
