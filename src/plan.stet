// What a plan needs now, and what it needed in the past.
import ./downtime { Need }
import ./spans { end_of_time, Second, Span, start_of_time }

pub data Plan { needs: List<Need> }

fn is_current(need: Need) -> Bool { need.during.end == end_of_time }

// A plan's first description holds for all of the past, so that old failures can be brought in.
pub fn Plan.new(groups: [List<Text>]) -> Plan {
  var plan = Plan { needs: [] }
  plan.redefine(groups, start_of_time)
  plan
}

pub fn Plan.groups(self) -> List<List<Text>> { @needs.filter(is_current).map(need => need.any_of) }

// From `now` on, the plan needs just these groups.
pub fn Plan.redefine(edit self, groups: [List<Text>], now: Second) {
  for edit need in @needs {
    if is_current(need) and not groups.has(need.any_of) { need.during.end = now }
  }

  var current = Set.of(@groups())
  for any_of in groups {
    if current.add(any_of) {
      @needs.push(Need { any_of, during: Span { start: now, end: end_of_time } })
    }
  }
}

pub fn Plan.needs_during(self, span: Span) -> List<Need> {
  @needs
    .map(need => Need { any_of: need.any_of, during: need.during.overlap(span) })
    .filter(need => not need.during.is_empty())
}
