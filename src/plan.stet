// What a plan needs now, and what it needed in the past.
import ./downtime { Need }
import ./spans { end_of_time, Second, Span, start_of_time }

pub data Plan { needs: List<Need> }

pub spec fn is_needed(needs: [Need], group: List<Text>, second: Int) -> Bool {
  any need in needs { need.any_of == group and need.during.covers(second) }
}

fn is_current(need: Need) -> Bool { need.during.end == end_of_time }

// A plan's first description holds for all of the past, so that old failures can be brought in.
pub fn Plan.new(groups: [List<Text>]) -> Plan {
  claim every group: List<Text> {
    every second in start_of_time..end_of_time {
      is_needed(result.needs, group, second) == groups.has(group)
    }
  }

  var plan = Plan { needs: [] }
  plan.redefine(groups, start_of_time)
  plan
}

pub fn Plan.groups(self) -> List<List<Text>> { @needs.filter(is_current).map(need => need.any_of) }

// From `now` on, the plan needs just these groups. If the clock has been set back, that replaces
// whatever is dated later.
pub fn Plan.redefine(edit self, groups: [List<Text>], now: Second) {
  claim every group: List<Text>, second: Int {
    if second < now {
      is_needed(@needs, group, second) == is_needed(old @needs, group, second)
    }
  }

  claim every group: List<Text> {
    every second in now..end_of_time { is_needed(@needs, group, second) == groups.has(group) }
  }

  for edit need in @needs {
    goes_on = is_current(need) and need.during.start <= now and groups.has(need.any_of)
    if not goes_on { need.during = need.during.before(now) }
  }

  spec kept = @needs
  prove every need in kept {
    if need.during.end > now { groups.has(need.any_of) }
  }

  var current = Set.of(@groups())
  for done, any_of in groups {
    invariant every i in 0..done { current.has(groups[i]) }
    invariant every group: List<Text> {
      if current.has(group) {
        any need in @needs {
          need.any_of == group and need.during.start <= now and is_current(need)
        }
      }
    }

    invariant every need in @needs {
      kept.has(need) or (groups.has(need.any_of) and need.during.start == now)
    }

    if current.add(any_of) {
      @needs.push(Need { any_of: Frozen.of(any_of), during: Span { start: now, end: end_of_time } })
    }
  }
}

pub fn Plan.needs_during(self, span: Span) -> List<Need> {
  claim every group: List<Text>, second: Int {
    is_needed(result, group, second) == (span.covers(second) and is_needed(@needs, group, second))
  }

  // A month does this for every plan, and `filter` would make a second copy of the list.
  var needs = @needs.map(need => Need { any_of: need.any_of, during: need.during.overlap(span) })
  needs.retain(need => not need.during.is_empty())
  needs
}
