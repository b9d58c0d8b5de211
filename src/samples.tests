// Rooms for tests to pack.
import random
import ./history { Day, Lead, Quote, Room, first_day, last_day }
import ./rate { Cents, Rate, closed, max_cents, missing }
import ./track { Replay, Snapshot, Track, blank }

pub const monday = history.night_at(8136, 0)  // the first night of a sheet

// A room that has `rate(day, night)` in each of some days' snapshots, counting from `monday`.
pub fn room_of(name: Text, days: Int, nights_ahead: Lead, rate: fn(Int, Int) -> Rate) -> Room {
  var room = Room { name }
  for day in 0..days {
    for lead in 0..nights_ahead {
      quote = Quote { night: monday + day + lead, lead, rate: rate(day, day + lead) }
      if quote.rate != missing { expect room.add(quote) }
    }
  }

  room
}

pub const levels: List<Cents> = [7900, 8900, 9900, 11_500, 12_900, 14_900, 17_500, 19_900]

// Each day, one span of nights goes a rung up or down `levels`.
pub fn busy_room(name: Text, seed: Int, days: Int, nights_ahead: Lead) -> Room {
  var rng = random.new(seed), rungs = List.filled_by(days + nights_ahead + 7, _ => rng.below(8))
  room_of(name, days, nights_ahead, (day, night) => {
    if night == day {
      start = day + rng.below(nights_ahead)
      step = 2 * rng.below(2) - 1
      for edit rung in rungs[start..start + rng.between(1, 7)] { rung = (rung + step).clamp(0, 7) }
    }

    Rate.of(levels[rungs[night]])
  })
}

// Generated rooms are made of runs of nights. Most are drawn from few values, so that they meet.
pub data Run { era: Era, day: Small, lead: Small, is_far: Bool, nights: Small, rate: Pick }
pub type Small = Int where 0 <= it < 8
pub type Era = today | new_sheet | first_days | last_days
pub type Pick = closed | free | dearest | level(Small) | any(Cents)

pub fn room_from(name: Text, runs: [Run]) -> Room {
  var room = Room { name }
  for run in runs {
    day = run.day + match run.era {
      :today => monday
      :new_sheet => monday - 9
      :first_days => first_day
      :last_days => last_day - 7
    }

    rate = match run.rate {
      :closed => closed
      :free => Rate.of(0)
      :dearest => Rate.of(max_cents)
      :level(rung) => Rate.of(levels[rung])
      :any(cents) => Rate.of(cents)
    }

    for i in 0..=run.nights {
      lead = if run.is_far { 365 - run.lead - i } else { run.lead + i }
      if Day.of(day + lead) is some(night) { _ = room.add(Quote { night, lead, rate }) }
    }
  }

  room
}

// Passes `visit` each of the track's snapshots, in order.
pub fn each_snapshot(track: Track, visit: fn(Day, Snapshot)) {
  var replay = Replay.new(track), rates = blank
  for days in track.snapshots {
    for day in days.first..=days.last {
      rates[track.leads.nearest..track.leads.furthest + 1].copy_from(
        replay.advance(track, day, track.leads)
      )
      visit(day, rates)
    }
  }
}
