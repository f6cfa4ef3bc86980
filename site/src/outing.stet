// What the child is doing, and how much static has built up.

// Each activity leads on to the next, until the child is standing again.
pub table Activity | seconds: F64 {
  standing         | 0.0
  running          | 0.9
  climbing         | 0.8
  sitting          | 0.35
  sliding          | 1.4
  hopping          | 0.4
  landing          | 0.75
  reaching         | 0.5
  sparking         | 0.3
  settling         | 1.4
}

// `trips` counts the trips down the slide since the hair last settled.
pub type Outing {
  pub readonly trips: Size = 0,
  pub readonly activity: Activity = :standing,
  elapsed: F64 = 0.0,
}

pub fn Outing.new() -> Outing { Outing {} }

pub fn Outing.is_standing(self) -> Bool { @activity == :standing }

pub fn Outing.is_settled(self) -> Bool { @is_standing() and @trips == 0 }

// How far the activity has got, from 0 to 1.
pub fn Outing.progress(self) -> F64 {
  if @is_standing() { 0.0 } else { @elapsed / @activity.seconds }
}

pub fn Outing.go_sliding(edit self) {
  claim @trips == old @trips
    and @activity == if old @is_standing() { :running } else { old @activity }

  if @is_standing() { @activity = :running }
}

pub fn Outing.touch_railing(edit self) {
  claim @trips == old @trips
  claim @activity == if old @is_standing() and @trips > 0 { :reaching } else { old @activity }

  if @is_standing() and @trips > 0 { @activity = :reaching }
}

// What `trips` will be once the child is standing again.
spec fn trips_at_end(activity: Activity, trips: Int) -> Int {
  match activity {
    :running | :climbing | :sitting | :sliding => trips + 1
    :reaching | :sparking | :settling => 0
    :hopping | :landing | :standing => trips
  }
}

pub fn Outing.advance(edit self, seconds: F64) {
  // However the time is cut into frames, a trip adds exactly one, and a touch leaves none.
  claim trips_at_end(@activity, @trips) == trips_at_end(old @activity, old @trips)

  @elapsed += seconds
  while not @is_standing() and @elapsed >= @activity.seconds {
    @elapsed -= @activity.seconds
    @finish_activity()
  }

  if @is_standing() { @elapsed = 0.0 }
}

fn Outing.finish_activity(edit self) {
  // Only the slide adds static, and only the railing takes it away.
  claim @trips == match old @activity {
    :sliding => old @trips + 1
    :settling => 0
    else => old @trips
  }

  if @activity == :sliding { @trips += 1 }
  if @activity == :settling { @trips = 0 }
  @activity = next_after(@activity)
}

table next_after(activity: Activity) -> Activity {
  :running                           => :climbing
  :climbing                          => :sitting
  :sitting                           => :sliding
  :sliding                           => :hopping
  :hopping                           => :landing
  :reaching                          => :sparking
  :sparking                          => :settling
  :standing or :landing or :settling => :standing
}

// The static in the hair, which builds on the way down the slide and drains at the railing.
pub fn Outing.charge(self) -> F64 {
  claim if @is_settled() { result == 0.0 }
  claim if @is_standing() { identical(result, F64(@trips)) }

  match @activity {
    :sliding => F64(@trips) + @progress().powi(2)
    // More than ten trips look much like ten, and would only make the hair slow to start falling.
    :settling => F64(min(@trips, 10)) * (1.0 - @progress()).powi(6)
    else => F64(@trips)
  }
}
