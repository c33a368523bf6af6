// Finds wishes that can only be granted by dancing some figure twice. It works from the opening,
// with all dancers taken to be alike. For each pose that the set can be in, it keeps the figures
// that every way there has danced, since none of those can come again.
part of clash

// This is done on one core, so a pose takes the room of this many states.
const states_per_pose = 16

// A state without its dancers, its waits, its wishes to meet or the figures that it has used.
data Pose { facings: Row, shape: ShapeId, owed: WishSet }

// One stop's poses, each with the figures that can't be avoided on the way to it.
type Poses { used: Map<Pose, UsedFigures> = Map() }

// With no repeats, every run of figures that grants the wishes would have one. It gives up if the
// poses need more than the room of this many states.
fn force_a_repeat(agenda: Agenda, room: Size) -> Bool {
  proved require agenda.is_well_formed()
  claim if result { not agenda.has_dance() }

  if agenda.may_repeat { return false }
  any_meeting = wishes_in(agenda.meetings)
  var first = Poses {}, left: Int = room / states_per_pose
  first.add(pose_of(agenda.opening, any_meeting), agenda.opening.used)
  var by_stop: List<Poses> = [first]
  for stop in 1..agenda.stops.size {
    invariant by_stop.size == stop and are_all_reached(by_stop, agenda, any_meeting)

    poses = poses_after(agenda, by_stop, any_meeting, left) else return false
    left -= poses.used.size
    by_stop.push(poses)
  }

  proof dances_end_in_a_finish(agenda, by_stop[by_stop.size - 1], any_meeting)
  not by_stop[by_stop.size - 1].used.any((pose, _) => pose.is_finish(agenda.finish))
}

fn pose_of(state: State, any_meeting: WishSet) -> Pose {
  Pose {
    facings: facings_of(state.position.lanes),
    shape: state.position.shape,
    owed: state.owed & ~any_meeting,
  }
}

fn Pose.position(self) -> Position { Position { lanes: @facings, waits: nobody, shape: @shape } }

fn Pose.is_finish(self, finish: Goal) -> Bool {
  @owed == 0 and Goal { ..finish, lanes: facings_of(finish.lanes) }.admits(@position())
}

// Takes the poses of the first stops. Returns those of the next, or none if there are too many.
fn poses_after(agenda: Agenda, by_stop: [Poses], any_meeting: WishSet, room: Int) -> Poses? {
  proved require agenda.is_well_formed() and are_within(agenda.meetings, any_meeting)
  proved require 1 <= by_stop.size < agenda.stops.size
  proved require are_all_reached(by_stop, agenda, any_meeting)
  claim if result is some(poses) { poses.has_all_at(by_stop.size, agenda, any_meeting) }

  var poses = Poses {}
  for done, link in agenda.stops[by_stop.size].earlier {
    invariant every own in agenda.stops[by_stop.size].earlier[..done] {
      every before: State {
        every after: State {
          if own.stop < by_stop.size
              and agenda.reaches(own.stop, before)
              and agenda.leads_from(own.stop, own.beats, before, after) {
            poses.has(after, any_meeting)
          }
        }
      }
    }

    earlier = by_stop[link.stop]
    calls = agenda.calls_from(link.stop, link.beats)
    spec at_first = poses
    for i, index in calls {
      invariant poses.extends(at_first, any_meeting) and every before: State {
        every after: State {
          if earlier.has(before, any_meeting) and agenda.any_leads(calls[..i], before, after) {
            poses.has(after, any_meeting)
          }
        }
      }

      spec (was, call) = (poses, agenda.calls[index])
      poses.follow(earlier, agenda.calls[index])
      proof follows_each_state(agenda, call, earlier, was, poses, any_meeting)
      if poses.used.size > room { return none }
    }
  }

  poses
}

// Adds each pose that the figure leads to from those.
fn Poses.follow(edit self, earlier: Poses, call: Call) {
  claim @keeps(old self) and every pose, used in earlier.used { @has_step(pose, used, call) }

  figure = call.shuffle.figure
  for pose, used in earlier.used {
    invariant @keeps(old self)
      and every own, own_used in earlier.used { _rest.has(own) or @has_step(own, own_used, call) }

    if used.has(figure) or not call.shuffle.suits(pose.position()) { continue }
    @add(pose.after(call), used.after(figure))
  }
}

fn Pose.after(self, call: Call) -> Pose {
  position = call.shuffle.apply(@position())
  Pose { facings: position.lanes, shape: position.shape, owed: @owed & ~call.grants }
}

fn Poses.add(edit self, pose: Pose, used: UsedFigures) {
  claim @keeps(old self) and @covers(pose, used)

  @used.get_or_insert_by(pose, () => copy used).keep_only(used)
}
