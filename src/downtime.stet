// Derives when a plan was really affected, from the outages of its components.
import ./spans { Span }
import ./timeline { Percent, Timeline }

// A component lost this much of its service for a time, whether to a failure or to maintenance.
pub data Outage { component: Text, span: Span, percent: Percent }

// Whether it takes at least as much of the same component, for the same time.
pub fn Outage.includes(self, other: Outage) -> Bool {
  @component == other.component and @span == other.span and @percent >= other.percent
}

// Something that a plan needs for a time. Any one working member is enough. A month's books hold
// every plan's needs at once, so they share the members with the store and don't copy them.
pub data Need { any_of: Frozen<List<Text>>, during: Span }

pub fn Need.has_any(self, components: Set<Text>) -> Bool {
  @any_of.any(member => components.has(member))
}

// Whether one of the outages takes at least this percentage of the component at this second.
pub spec fn is_out(outages: [Outage], component: Text, second: Int, percent: Int) -> Bool {
  any outage in outages {
    outage.component == component and outage.span.covers(second) and outage.percent >= percent
  }
}

// What each component lost. It's worked out once, and shared by all the plans.
pub type Losses { by_component: Map<Text, Timeline> }

pub spec fn Losses.at(self, component: Text, second: Int) -> Int {
  claim 0 <= result <= 100

  if @by_component.get(component) is some(line) { line.at(second) } else { 0 }
}

pub fn Losses.of(outages: [Outage]) -> Losses {
  // Overlapping outages count as the worst of them.
  claim every component: Text, second: Int {
    every percent in 1..=100 {
      (result.at(component, second) >= percent) == is_out(outages, component, second, percent)
    }
  }

  var by_component = Map<Text, Timeline>()
  groups = outages.group_by(outage => outage.component)
  for component, own in groups {
    invariant every name: Text {
      by_component.has(name) == (groups.has(name) and not _rest.has(name))
    }

    invariant every name: Text, second: Int {
      if by_component.get(name) is some(line) {
        every percent in 1..=100 {
          (line.at(second) >= percent) == is_out(outages, name, second, percent)
        }
      }
    }

    prove every outage in own { outage.component == component and outages.has(outage) }
    prove every outage in outages {
      if outage.component == component { own.has(outage) }
    }

    by_component[component] = worst_of(own)
  }

  Losses { by_component }
}

// Leaves out the rest of the company, so that each plan's forecast copies only its own losses.
pub fn Losses.only_for(self, needs: [Need]) -> Losses {
  claim every need in needs {
    every member in need.any_of {
      every second: Int { result.at(member, second) == @at(member, second) }
    }
  }

  var by_component = Map<Text, Timeline>()
  members = Set.of(needs.flat_map(need => need.any_of))
  prove every need in needs {
    every member in need.any_of { members.has(member) }
  }

  for member in members {
    invariant every name: Text {
      by_component.get(name)
        == if members.has(name) and not _rest.has(name) { @by_component.get(name) } else { none }
    }

    if @by_component.get(member) is some(line) { by_component[member] = line }
  }

  Losses { by_component }
}

pub fn Losses.worsened_by(self, outages: [Outage]) -> Losses {
  claim every component: Text, second: Int {
    every percent in 1..=100 {
      (result.at(component, second) >= percent)
        == (@at(component, second) >= percent or is_out(outages, component, second, percent))
    }
  }

  var worse = copy self
  for done, outage in outages {
    invariant every component: Text, second: Int {
      every percent in 1..=100 {
        (worse.at(component, second) >= percent)
          == (@at(component, second) >= percent
            or is_out(outages[..done], component, second, percent))
      }
    }

    edit line = worse.by_component.get_or_insert(outage.component, Timeline())
    line = line.combine(:worse, Timeline.of(outage.span, outage.percent))
  }

  worse
}

fn worst_of(outages: [Outage]) -> Timeline {
  claim every second: Int {
    every percent in 1..=100 {
      (result.at(second) >= percent)
        == any outage in outages { outage.span.covers(second) and outage.percent >= percent }
    }
  }

  timeline.worst(outages.map(outage => Timeline.of(outage.span, outage.percent)))
}

// A group is as good as its best member.
fn Losses.of_group(self, need: Need) -> Timeline {
  claim every second: Int {
    every percent in 1..=100 {
      (result.at(second) >= percent) == @deprive(need, second, percent)
    }
  }

  var lost = Timeline.of(need.during, 100)
  for done, member in need.any_of {
    invariant every second: Int {
      every percent in 1..=100 {
        (lost.at(second) >= percent)
          == (need.during.covers(second)
            and every i in 0..done { @at(need.any_of[i], second) >= percent })
      }
    }

    line = @by_component.get(member) else return Timeline()
    lost = lost.combine(:better, line)
  }

  lost
}

// Whether the group is needed at this second, and every member has lost at least this percentage.
pub spec fn Losses.deprive(self, need: Need, second: Int, percent: Int) -> Bool {
  need.during.covers(second) and every member in need.any_of { @at(member, second) >= percent }
}

// What a plan's customers lost, whether or not it was excused. A plan is as bad as its worst group.
pub fn affected(needs: [Need], lost: Losses) -> Timeline {
  claim every second: Int {
    every percent in 1..=100 {
      (result.at(second) >= percent) == any need in needs { lost.deprive(need, second, percent) }
    }
  }

  timeline.worst(needs.map(need => lost.of_group(need)))
}

// The part of that which counts against their allowance. A group is excused only while all its
// members are, since work on some of them promises that the service will stay up.
pub fn charged(needs: [Need], lost: Losses, excused: Losses) -> Timeline {
  claim every second: Int {
    every percent in 1..=100 {
      (result.at(second) >= percent) == any need in needs {
        lost.deprive(need, second, percent) and not excused.deprive(need, second, 1)
      }
    }
  }

  timeline.worst(needs.map(need => lost.of_group(need).combine(:unless, excused.of_group(need))))
}
