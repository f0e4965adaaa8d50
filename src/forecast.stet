// What a warning says: how bad the flood is, and when it reaches each place along the river.
import json { Json }

// A distance downstream from the top of a river.
pub type Kilometers = Decimal(1)
pub type Km = Kilometers where 0 <= it <= 10_000

// The Bureau of Meteorology's flood classes.
pub table Level | rank: Int {
  minor         | 1
  moderate      | 2
  major         | 3
}

pub Level is Json

pub data Point is Json { km: Km, at: Moment }

// The times needn't be in order, since a creek can flood a lower reach first.
pub type Arrivals = List<Point>
  where 2 <= it.size <= 100 and every i in 1..it.size { it[i - 1].km < it[i].km },
    "needs 2 to 100 points, each downstream of the last"

pub type Advice = Text where it.char_count() <= 1_000

// What a duty officer enters.
pub data Forecast is Json { level: Level, arrivals: Arrivals, advice: Advice = "" }

// Returns when the water reaches `km`, or none if that's outside the forecast's stretch.
pub fn Forecast.arrival_at(self, km: Km) -> Moment? {
  // Every place from the first point to the last is affected, and no other.
  claim (result is not none) == (@arrivals[0].km <= km <= @arrivals[@arrivals.size - 1].km)

  // The time comes from the points on either side of it.
  claim if result is some(at) {
    any i in 1..@arrivals.size { is_steady(@arrivals[i - 1], @arrivals[i], km, at) }
  }

  if km < @arrivals[0].km { return none }
  for i in 1..@arrivals.size {
    if km <= @arrivals[i].km { return arrival_between(@arrivals[i - 1], @arrivals[i], km) }
  }

  none
}

// Returns whether `km` is between the points, and `at` is as far between their times, rounded down
// to a second.
spec fn is_steady(upper: Point, lower: Point, km: Km, at: Moment) -> Bool {
  (length, distance) = (lower.km.units - upper.km.units, km.units - upper.km.units)
  (whole_time, time) = (lower.at.seconds() - upper.at.seconds(), at.seconds() - upper.at.seconds())
  0 <= distance <= length and time * length <= whole_time * distance < (time + 1) * length
}

// Supposes that the water moves at a steady speed between two points. It's in whole seconds.
fn arrival_between(upper: Point, lower: Point, km: Km) -> Moment {
  require upper.km <= km <= lower.km and upper.km < lower.km
  claim is_steady(upper, lower, km, result)

  (start, end) = (upper.at.seconds(), lower.at.seconds())
  travel = ((end - start) * (km.units - upper.km.units)).floor_div(lower.km.units - upper.km.units)
  Moment.from_seconds(start + travel)
}

// One edition of a warning. They're numbered from 1, and `rises` counts those so far that raised
// the level, or had `tell_again`, by which the officer asked for everyone to be told again.
pub data Bulletin {
  number: Int,
  rises: Int,
  forecast: Forecast,
  issued_at: Moment,
  tell_again: Bool = false,
}

pub fn Bulletin.first(take forecast: Forecast, now: Moment) -> Bulletin {
  Bulletin { number: 1, rises: 0, forecast, issued_at: now }
}

pub fn Bulletin.next(self, take forecast: Forecast, tell_again: Bool, now: Moment) -> Bulletin {
  claim result.number == @number + 1 and result.forecast == old forecast
  claim result.tell_again == tell_again
  claim result.rises
    == @rises + if tell_again or is_lower(@forecast.level, result.forecast.level) { 1 } else { 0 }

  is_rise = tell_again or forecast.level.rank > @forecast.level.rank
  rises = if is_rise { @rises + 1 } else { @rises }
  Bulletin { number: @number + 1, rises, forecast, issued_at: now, tell_again }
}

// What one bulletin has to say to one household.
pub data Message { bulletin: Int, rises: Int, level: Level, arrival: Moment }

pub spec fn Bulletin.says(self, km: Km, message: Message) -> Bool {
  message.bulletin == @number
    and message.rises == @rises
    and message.level == @forecast.level
    and @forecast.arrival_at(km) == message.arrival
}

// Returns none if the bulletin doesn't affect a household at `km`.
pub fn Bulletin.message_at(self, km: Km) -> Message? {
  claim (result is none) == (@forecast.arrival_at(km) is none)
  claim if result is some(message) { @says(km, message) }

  arrival = try @forecast.arrival_at(km)
  Message { bulletin: @number, rises: @rises, level: @forecast.level, arrival }
}

// A household is called again if the water is due this much sooner than it was told.
const arrival_slack = 1h

// Returns whether someone who was told this message has no need to be told `current`. Every rise
// counts, even one back to a level that they've heard, since they may have heard of the fall too.
pub fn Message.still_covers(self, current: Message) -> Bool {
  claim if result { not is_lower(@level, current.level) }
  claim if self == current { result }
  claim result
    == (@rises == current.rises
      and not is_lower(@level, current.level)
      and current.arrival >= @arrival - 1h)

  @rises == current.rises
    and @level.rank >= current.level.rank
    and @arrival - current.arrival <= arrival_slack
}

// Returns this message, less any urgency that `limit` doesn't have.
pub fn Message.limited_to(self, limit: Message) -> Message {
  Message {
    bulletin: @bulletin,
    rises: min(@rises, limit.rises),
    level: if limit.level.rank < @level.rank { limit.level } else { @level },
    arrival: max(@arrival, limit.arrival),
  }
}

// Returns whether `message` is no newer, no higher and no sooner than `limit`.
pub spec fn says_no_more(message: Message, limit: Message) -> Bool {
  message.bulletin <= limit.bulletin
    and message.rises <= limit.rises
    and not is_lower(limit.level, message.level)
    and message.arrival >= limit.arrival
}

// The order of the levels, written out so that claims don't rest on the ranks.
pub spec fn is_lower(level: Level, other: Level) -> Bool {
  (level is :minor and other is :moderate | :major) or (level is :moderate and other is :major)
}

// Once the level rises, or everyone is to be told again, nothing that was said in any earlier
// bulletin covers the new one.
pub proof fn a_rise_outdates_every_message(
  last: Bulletin,
  forecast: Forecast,
  tell_again: Bool,
  now: Moment,
  km: Km,
  told: Message,
) {
  require tell_again or is_lower(last.forecast.level, forecast.level)
  require told.rises <= last.rises
  claim if last.next(forecast, tell_again, now).message_at(km) is some(current) {
    not told.still_covers(current)
  }
}
