// How much of something was lost at each second. A timeline has one value for each second, so
// whatever is combined into it, no second can be counted twice.
import ./spans { Second, Span }

pub type Percent = Int where 0 <= it <= 100

// `percent` holds from `start` until the next step.
data Step { start: Second, percent: Percent }

pub type Timeline { steps: List<Step> }
  claim in_order(@steps)

spec fn in_order(steps: [Step]) -> Bool {
  every later in 0..steps.size {
    every earlier in 0..later { steps[earlier].start < steps[later].start }
  }
}

spec fn level(steps: [Step], second: Int) -> Int {
  claim 0 <= result <= 100

  last = steps.last() else return 0
  if last.start <= second { last.percent } else { level(steps[..steps.size - 1], second) }
}

// The percentage that's lost during this second.
pub spec fn Timeline.at(self, second: Int) -> Int {
  claim 0 <= result <= 100

  level(@steps, second)
}

// Whether exactly the first `count` steps have begun by this second.
spec fn have_begun(steps: [Step], count: Int, second: Int) -> Bool {
  0 <= count <= steps.size
    and (count == 0 or steps[count - 1].start <= second)
    and (count == steps.size or second < steps[count].start)
}

spec fn level_after(steps: [Step], count: Int) -> Int {
  if 1 <= count <= steps.size { steps[count - 1].percent } else { 0 }
}

proof fn level_is_of_latest_step(steps: [Step], count: Int, second: Int) {
  require in_order(steps)
  claim if have_begun(steps, count, second) { level(steps, second) == level_after(steps, count) }

  if 0 <= count < steps.size {
    level_is_of_latest_step(steps[..steps.size - 1], count, second)
  }
}

pub fn Timeline.new() -> Timeline {
  claim every second: Int { result.at(second) == 0 }

  Timeline { steps: [] }
}

pub fn Timeline.of(span: Span, percent: Percent) -> Timeline {
  claim every second: Int {
    result.at(second) == if span.covers(second) { percent } else { 0 }
  }

  if span.is_empty() { return Timeline() }
  Timeline { steps: [Step { start: span.start, percent }, Step { start: span.end, percent: 0 }] }
}

// Ways to combine two timelines. `unless` is the first, wherever the second is 0.
pub type Blend = worse | better | unless

pub fn Blend.of(self, a: Percent, b: Percent) -> Percent {
  match self {
    :worse => max(a, b)
    :better => min(a, b)
    :unless => if b == 0 { a } else { 0 }
  }
}

pub fn Timeline.combine(self, blend: Blend, other: Timeline) -> Timeline {
  claim every second: Int { result.at(second) == blend.of(@at(second), other.at(second)) }

  // Most groups never go down, and most outages have no excuse. A copy is much faster than a merge.
  if other.steps.is_empty() and blend is :worse | :unless { return self }
  if @steps.is_empty() and blend is :worse { return other }
  Timeline { steps: merge(@steps, other.steps, blend) }
}

// The worst of the timelines at each second. Combining them by halves keeps it fast for a component
// that has failed thousands of times.
pub fn worst(lines: [Timeline]) -> Timeline {
  claim terminates
  claim every second: Int {
    every line in lines { line.at(second) <= result.at(second) }
  }

  claim every second: Int {
    result.at(second) == 0 or any line in lines { line.at(second) == result.at(second) }
  }

  if lines.is_empty() { return Timeline() }
  if lines.size == 1 { return lines[0] }
  half = lines.size / 2

  // allow(deep-input): each level halves the list.
  worst(lines[..half]).combine(:worse, worst(lines[half..]))
}

// When the first step that isn't among the first `count` begins, or else a time after every step.
fn next_start(steps: [Step], count: Size) -> Int {
  if count < steps.size { steps[count].start } else { spans.end_of_time + 1 }
}

fn percent_after(steps: [Step], count: Size) -> Percent {
  require count <= steps.size

  if count == 0 { 0 } else { steps[count - 1].percent }
}

fn merge(a: [Step], b: [Step], blend: Blend) -> List<Step> {
  proved require in_order(a) and in_order(b)
  claim in_order(result)
  claim every second: Int {
    level(result, second) == blend.of(level(a, second), level(b, second))
  }

  var merged = List<Step>(), i: Size = 0, j: Size = 0
  while i < a.size or j < b.size {
    invariant have_begun(a, i, min(next_start(a, i), next_start(b, j)) - 1)
    invariant have_begun(b, j, min(next_start(a, i), next_start(b, j)) - 1)
    invariant every step in merged { step.start < min(next_start(a, i), next_start(b, j)) }
    invariant every second: Int {
      if second < min(next_start(a, i), next_start(b, j)) {
        level(merged, second) == blend.of(level(a, second), level(b, second))
      }
    }

    start = min(next_start(a, i), next_start(b, j))
    if next_start(a, i) == start { i += 1 }
    if next_start(b, j) == start { j += 1 }
    percent = blend.of(percent_after(a, i), percent_after(b, j))
    if percent != percent_after(merged, merged.size) { merged.push(Step { start, percent }) }

    // Neither side changes again before its next step, so `percent` is right until then.
    proof levels_hold(a, i)
    proof levels_hold(b, j)  // The prover could do without this half, but a reader couldn't.
  }

  merged
}

proof fn levels_hold(steps: [Step], count: Int) {
  require in_order(steps)
  claim every second: Int {
    if have_begun(steps, count, second) { level(steps, second) == level_after(steps, count) }
  }
}

// The sum of the percentages lost in each second from `start` up to `end`.
pub spec fn Timeline.sum(self, start: Int, end: Int) -> Int {
  claim 0 <= result <= 100 * max(end - start, 0)
  decreases max(end - start, 0)

  if end <= start { 0 } else { @sum(start, end - 1) + @at(end - 1) }
}

proof fn sum_over_flat_part(line: Timeline, start: Int, middle: Int, end: Int, count: Int) {
  require start <= middle <= end
  require middle == end
    or (have_begun(line.steps, count, middle) and have_begun(line.steps, count, end - 1))
  claim line.sum(start, end)
    == line.sum(start, middle) + (end - middle) * level_after(line.steps, count)
  decreases end - middle

  if middle < end {
    level_is_of_latest_step(line.steps, count, end - 1)
    sum_over_flat_part(line, start, middle, end - 1, count)
  }
}

// The time lost during the span, in hundredths of a second, so that a second at 30% is 30.
pub fn Timeline.total(self, span: Span) -> Int {
  claim result == @sum(span.start, span.end)

  if span.is_empty() { return 0 }
  var total = 0, reached: Int = span.start
  for count in 0..@steps.size + 1 {
    invariant total == @sum(span.start, reached)

    end = next_start(@steps, count).clamp(span.start, span.end)
    proof sum_over_flat_part(self, span.start, reached, end, count)
    total += (end - reached) * percent_after(@steps, count)
    reached = end
  }

  total
}

// The parts of the span in which something was lost, in order.
pub fn Timeline.periods(self, span: Span) -> List<(Span, Percent)> {
  var periods = List<(Span, Percent)>()
  for at, step in @steps {
    part = span.overlap(Span { start: step.start, end: min(next_start(@steps, at + 1), span.end) })
    if step.percent > 0 and not part.is_empty() { periods.push((part, step.percent)) }
  }

  periods
}
