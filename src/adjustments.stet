// Makes adjustments one step after another, and counts what each step does to the measured stops.
import ./pose { Pose, Tolerance }
import ./suspects { Subject }
import ./trial { Stop }

// `offset` is taken from each of the subject's stops.
pub data Adjustment { subject: Subject, offset: Pose }

pub data Effect { brought_in: Int = 0, pushed_out: Int = 0 }

pub fn Effect.gain(self) -> Int { @brought_in - @pushed_out }

pub fn Effect.plus(self, other: Effect, times: Int = 1) -> Effect {
  Effect {
    brought_in: @brought_in + times * other.brought_in,
    pushed_out: @pushed_out + times * other.pushed_out,
  }
}

// What some adjustments take from each robot's stops, and from each dock's.
pub type Shifts { robots: Map<Text, Pose> = Map(), docks: Map<Text, Pose> = Map() }

pub fn Shifts.of(adjustments: [Adjustment]) -> Shifts {
  var shifts = Shifts {}
  for adjustment in adjustments { shifts.add(adjustment) }
  shifts
}

pub fn Shifts.add(edit self, adjustment: Adjustment) {
  match adjustment.subject {
    :alone(:robot, name) => add_to(edit @robots, name, adjustment.offset)
    :alone(:dock, name) => add_to(edit @docks, name, adjustment.offset)
    :together(robots, _) => for name in Set.of(robots) {
      add_to(edit @robots, name, adjustment.offset)
    }
  }
}

fn add_to(edit shifts: Map<Text, Pose>, name: Text, offset: Pose) {
  shifts[name] = (shifts.get(name) else Pose {}).plus(offset)
}

fn Shifts.of_stop(self, stop: Stop) -> Pose {
  (@robots.get(stop.robot) else Pose {}).plus(@docks.get(stop.dock) else Pose {})
}

pub fn Shifts.place(self, stop: Stop) -> Pose { stop.pose.minus(@of_stop(stop)) }

// Returns what `next` would do to these stops, on top of the shifts that have been made.
pub fn Shifts.effect_of(self, next: Shifts, stops: [Stop], tolerance: Tolerance) -> Effect {
  var effect = Effect {}
  for stop in stops {
    place = @place(stop)
    (before, after) = (tolerance.allows(place), tolerance.allows(place.minus(next.of_stop(stop))))
    if after and not before { effect.brought_in += 1 }
    if before and not after { effect.pushed_out += 1 }
  }

  effect
}
