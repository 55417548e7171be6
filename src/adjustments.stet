// Makes adjustments one step after another, and counts what each step does to the measured stops.
import ./pose { Pose, Tolerance, is_inside }
import ./suspects { Subject, is_stop_of }
import ./trial { Side, Stop }

// `offset` is taken from each of the subject's stops. A group's are its robots', unless it's given
// to its docks. The two differ by the left-out stops between it and other groups.
pub data Adjustment { subject: Subject, offset: Pose, given_to: Side? = none }

pub spec fn moves(adjustment: Adjustment, stop: Stop) -> Bool {
  if adjustment.subject is :together(_, docks) and adjustment.given_to is some(:dock) {
    docks.has(stop.dock)
  } else {
    is_stop_of(adjustment.subject, stop)
  }
}

// The side whose stops it moves.
pub fn Adjustment.side(self) -> Side {
  if @subject is :alone(side, _) { side } else { @given_to else :robot }
}

// The robots or the docks whose stops it moves.
pub fn Adjustment.names(self) -> List<Text> {
  claim every stop: Stop { moves(self, stop) == result.has(stop.name(@side())) }

  match @subject {
    :alone(_, name) => [name]
    :together(robots, docks) => if @side() is :robot { robots } else { docks }
  }
}

pub data Effect { brought_in: Int = 0, pushed_out: Int = 0 }

pub fn Effect.gain(self) -> Int { @brought_in - @pushed_out }

pub fn Effect.plus(self, other: Effect, times: Int = 1) -> Effect {
  Effect {
    brought_in: @brought_in + times * other.brought_in,
    pushed_out: @pushed_out + times * other.pushed_out,
  }
}

// A Pose whose numbers have no limit.
pub spec data Place { forward: Int, left: Int, turn: Int }

// Where a stop would be after these adjustments. The claims about a plan all go by this.
pub spec fn place_after(stop: Stop, made: [Adjustment]) -> Place {
  Place {
    forward: stop.pose.forward - made.sum(it => taken_from(stop, it).forward),
    left: stop.pose.left - made.sum(it => taken_from(stop, it).left),
    turn: stop.pose.turn - made.sum(it => taken_from(stop, it).turn),
  }
}

spec fn taken_from(stop: Stop, adjustment: Adjustment) -> Pose {
  if moves(adjustment, stop) { adjustment.offset } else { Pose {} }
}

pub spec fn is_at(pose: Pose, place: Place) -> Bool {
  pose.forward == place.forward and pose.left == place.left and pose.turn == place.turn
}

pub spec fn passes_after(stop: Stop, made: [Adjustment], tolerance: Tolerance) -> Bool {
  place = place_after(stop, made)
  is_inside(tolerance, place.forward, place.left, place.turn)
}

// Whether these are the counts for going from the adjustments `before` to those `after`.
pub spec fn Effect.is_true_to(
  self,
  stops: [Stop],
  before: [Adjustment],
  after: [Adjustment],
  tolerance: Tolerance,
) -> Bool {
  @brought_in == stops.count(
    it => not passes_after(it, before, tolerance) and passes_after(it, after, tolerance)
  )
    and @pushed_out == stops.count(
      it => passes_after(it, before, tolerance) and not passes_after(it, after, tolerance)
    )
}

// What the adjustments in `made` take from each robot's stops, and from each dock's.
pub type Shifts {
  robots: Map<Text, Pose> = Map(),
  docks: Map<Text, Pose> = Map(),
  pub readonly made: ProofOnly<List<Adjustment>> = proof_only([]),
}
  claim every stop: Stop { shifted(stop, @robots, @docks) == place_after(stop, @made) }

spec fn shifted(stop: Stop, robots: Map<Text, Pose>, docks: Map<Text, Pose>) -> Place {
  (robot, dock) = (shift_of(robots, stop.robot), shift_of(docks, stop.dock))
  Place {
    forward: stop.pose.forward - robot.forward - dock.forward,
    left: stop.pose.left - robot.left - dock.left,
    turn: stop.pose.turn - robot.turn - dock.turn,
  }
}

fn shift_of(shifts: Map<Text, Pose>, name: Text) -> Pose { shifts.get(name) else Pose {} }

pub fn Shifts.of(adjustments: [Adjustment]) -> Shifts {
  claim result.made == adjustments

  var shifts = Shifts {}
  shifts.add_all(adjustments)
  shifts
}

pub fn Shifts.add_all(edit self, adjustments: [Adjustment]) {
  claim @made == old @made + adjustments

  for adjustment in adjustments { @add(adjustment) }
}

fn Shifts.add(edit self, adjustment: Adjustment) {
  claim @made == old @made + [adjustment]

  match adjustment.side() {
    :robot => add_to(edit @robots, Set.of(adjustment.names()), adjustment.offset)
    :dock => add_to(edit @docks, Set.of(adjustment.names()), adjustment.offset)
  }

  @made = proof_only(@made + [adjustment])
}

fn add_to(edit shifts: Map<Text, Pose>, names: Set<Text>, offset: Pose) {
  claim every name: Text {
    is_sum(
      shift_of(shifts, name),
      shift_of(old shifts, name),
      if names.has(name) { offset } else { Pose {} },
    )
  }

  for name in names { shifts[name] = shift_of(shifts, name).plus(offset) }
}

spec fn is_sum(sum: Pose, one: Pose, other: Pose) -> Bool {
  sum.forward == one.forward + other.forward
    and sum.left == one.left + other.left
    and sum.turn == one.turn + other.turn
}

fn Shifts.of_stop(self, stop: Stop) -> Pose {
  shift_of(@robots, stop.robot).plus(shift_of(@docks, stop.dock))
}

pub fn Shifts.place(self, stop: Stop) -> Pose {
  claim is_at(result, place_after(stop, @made))

  stop.pose.minus(@of_stop(stop))
}

// Returns what `next` would do to these stops, on top of the shifts that have been made.
pub fn Shifts.effect_of(self, next: Shifts, stops: [Stop], tolerance: Tolerance) -> Effect {
  claim result.is_true_to(stops, @made, @made + next.made, tolerance)

  var effect = Effect {}
  for stop in stops {
    place = @place(stop)
    (before, after) = (tolerance.allows(place), tolerance.allows(place.minus(next.of_stop(stop))))
    if after and not before { effect.brought_in += 1 }
    if before and not after { effect.pushed_out += 1 }
  }

  effect
}
