// A raid's calendar. Nothing runs at nightfall: whoever next looks at the raid brings its Week up
// to date, so no night is missed while the server is down.
import server/store
import ./guild { Hour }

pub const days_in_raid = 7

pub data Night { at: Moment }

pub type Week {
  pub readonly now: Moment,  // the latest time seen, so that setting the clock back undoes nothing
  pub readonly next_night: Moment,
  pub readonly nights: List<Night> = [],  // those that have passed
}

pub Week is store.Row

// The first day lasts at least 24 hours, so that every shift gets its visit.
pub fn Week.new(start: Moment, night_hour: Hour) -> Week {
  offset = 1h * night_hour
  Week { now: start, next_night: (start + 24h - offset).round_up(24h) + offset }
}

pub fn Week.is_over(self) -> Bool { @nights.size >= days_in_raid }

// From 1 to 7.
pub fn Week.day(self) -> Int { min(@nights.size + 1, days_in_raid) }

pub fn Week.last_night(self) -> Moment { @next_night + 24h * (days_in_raid - 1 - @nights.size) }

pub fn Week.advance(edit self, now: Moment) {
  @now = max(@now, now)
  while not @is_over() and @next_night <= @now {
    @nights.push(Night { at: @next_night })
    @next_night += 24h
  }
}
