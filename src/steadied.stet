// Fits each group, and fits it again without its shaky robots and docks, if it has any. One that's
// shaky would otherwise blur everyone's offset, and pass for what's usual among its peers.
import vectors { vec3 }
import ./fit { Estimate, Fit, Fitted }
import ./groups { Group }
import ./pose { Pose, Tolerance }
import ./readings { limits }
import ./scatter
import ./shaky { Shaky }
import ./suspects { Subject }
import ./trial { Side, Stop }

// The first fit has all the stops. The second is only of a group's core, which is most of what's
// left without the shaky ones, and stands for the group and for the core's members.
pub type Steadied {
  first: Map<Subject, Fitted> = Map(),
  second: Map<Subject, Fitted> = Map(),

  // The offsets are from the fit that stands for each, and the scatter is from the first.
  pub readonly estimates: Map<Subject, Estimate> = Map(),
  pub readonly set_aside: Set<Subject> = Set(),  // those whose stops a second fit was made without
  pub readonly wide: Set<Subject> = Set(),  // the robots and docks that are at fault for scatter
}

// `astray` has the robots and docks that often go astray.
pub fn Steadied.of(linked: [Group], astray: Set<Subject>, tolerance: Tolerance) -> Steadied {
  var steadied = Steadied {}
  for at, group in linked {
    first = Fit.of(linked[at..at + 1])
    steadied.add_first(first)
    Shaky { wide, rest } = shaky.search(group.stops, first, astray, tolerance) else continue
    steadied.wide.add_all(wide)
    if rest.core() is some(core) and is_surer(core, rest.fit, first, tolerance) {
      steadied.add_second(group, core, rest.fit)
    }
  }

  steadied
}

// What the fit of all its group's stops says of the subject.
pub fn Steadied.first_fit(self, subject: Subject) -> read Fitted { @first[subject] }

// What the second fit says of it, or the first if it's in no second one.
pub fn Steadied.standing_fit(self, subject: Subject) -> read Fitted {
  @second.get(subject) else @first[subject]
}

pub fn Steadied.expected(self, stop: Stop) -> Pose {
  @estimates[:alone(:robot, stop.robot)].at(@estimates[:alone(:dock, stop.dock)])
}

fn Steadied.add_first(edit self, fit: Fit) {
  for subject, fitted in fit.subjects {
    @first[subject] = fitted
    @estimates[subject] = fitted.estimate
  }
}

// The members outside the core stay as far from the core's as they were, and a visitor still has no
// offset of its own.
fn Steadied.add_second(edit self, group: Group, core: Group, fit: Fit) {
  together = fit.subjects[Subject.of(core)]
  @second[Subject.of(group)] = together
  @estimates[Subject.of(group)].offset = together.estimate.offset
  for side in Side.all {
    shift = @mean_shift(side, core, fit)
    (inside, measured) = (Set.of(core.members(side)), Set.of(groups.names(group.stops, side)))
    for name in group.members(side) {
      member: Subject = :alone(side, name)
      edit estimate = @estimates[member]
      estimate.shared = together.estimate.offset
      if inside.has(name) {
        @second[member] = fit.subjects[member]
        estimate.offset = fit.subjects[member].estimate.offset
      } else if measured.has(name) {
        @set_aside.add(member)
        estimate.offset = readings.to_pose(readings.from_pose(estimate.offset.plus(shift)))
      }
    }
  }
}

// How far the second fit moves the offsets of the core's robots, or its docks, on average.
fn Steadied.mean_shift(self, side: Side, core: Group, second: Fit) -> Pose {
  shifts = core.members(side).map(name => {
    member: Subject = :alone(side, name)
    second.subjects[member].estimate.offset.minus(@first[member].estimate.offset)
  })

  readings.to_pose(scatter.mean(readings.of(shifts)))
}

// Whether the core's offsets are surer for losing those stops. One that's left with no peer would
// lose its offset to the group, so that mustn't have been clear.
fn is_surer(core: Group, second: Fit, first: Fit, tolerance: Tolerance) -> Bool {
  var gained = 0.0
  for side in Side.all {
    for name in core.members(side) {
      (now, before) = (second.subjects[:alone(side, name)], first.subjects[:alone(side, name)])
      (some(error), some(old_error)) =
        (now.certainty?.error, before.certainty?.error) else return false
      if core.members(side).size == 1 and before.is_beyond_margin() { return false }
      gained += (old_error - error).over(limits(tolerance)).dot(vec3(1.0, 1.0, 1.0))
    }
  }

  gained > 0.0
}
