// Tests the search through failing partners. The rest of budget.stet's tests are in
// budget_scenes.tests, budget_model.tests and budget_speed.tests.
import random
import ./failure { LostPercent }
import ./samples { job_on, masked_by, shop }

test "work whose groups stay up or are excused is never refused, whatever is failing" (seed: u64) {
  var rng = random.new(seed)
  partners = List.filled_by(1 + rng.below(40), at => "b{at}")
  var groups = List.filled_by(rng.below(30), _ => {
    List.filled_by(1 + rng.below(3), _ => partners[rng.below(partners.size)])
  })

  // The job has `a` and `c`. `ok` covers for them, and the plan only needs `c` alone if the job
  // has had its notice.
  has_notice = rng.below(2) == 0
  groups.push(["a", "c", "ok"] + partners)
  if has_notice { groups.push(["c"]) }
  start = if has_notice { 48 * 3_600 } else { 60 }
  job = job_on(["a", "c"], start, start + 7_200)

  failures = List.filled_by(rng.below(60), _ => {
    (partners[rng.below(partners.size)], LostPercent(1 + rng.below(100)))
  })

  var state = shop(groups, failures)
  state.maintenance.put("earlier", job_on(["a", "c", "ok"], 0, start))
  expect announce(edit state, "new", job, 0).is_empty()
  expect cancel(edit state, ["new"], 0).is_empty()
}

// Only a partner's worst lasting report makes a difference. So each pair can be tried by itself,
// and that's few enough for the model's tests to cover.
test "work is accepted just if it fits with each of its partners' reports" (seed: u64) {
  var rng = random.new(seed)
  shapes: List<List<Text>> = [["a", "b"], ["a", "c", "ok"], ["b", "c"], ["b", "d"], ["d"]]
  groups = shapes.filter(_ => rng.below(3) == 0) + [["a", "b", "c"]]
  jobs = ["a", "a", "d"].map(component => {
    start = 1_200 * rng.below(3)
    job_on([component], Second(start), Second(start + 1_200 * (1 + rng.below(4))))
  })

  (b_count, c_count) = [(100, 1), (15, 15), (4, 50)][rng.below(3)]
  (of_b, of_c) = (some_reports(edit rng, "b", b_count), some_reports(edit rng, "c", c_count))
  expect is_accepted(groups, of_b + of_c, jobs)
    == of_b.all(b => of_c.all(c => is_accepted(groups, [b, c], jobs)))
}

fn some_reports(edit rng: random.Rng, component: Text, count: Size) -> List<(Text, LostPercent)> {
  List.filled_by(count, _ => (component, LostPercent(1 + rng.below(100))))
}

// Whether the first job is accepted, if the others are booked.
fn is_accepted(groups: [List<Text>], failures: [(Text, LostPercent)], jobs: [Maintenance]) -> Bool {
  var state = shop(groups, failures)
  for at, job in jobs[1..] { state.maintenance.put("{at}", job) }
  announce(edit state, "new", jobs[0], 0).is_empty()
}

fn is_free_work_accepted(vital_count: Size, vital_size: Size) -> Bool {
  (groups, failures) = masked_by(vital_count, vital_size)
  is_accepted(groups, failures, [job_on(["a"], 0, 60)])
}

test "only the failures that could take a plan down count toward the search's limit" {
  expect is_free_work_accepted(vital_count: 1, vital_size: each(8, 9))
  expect is_free_work_accepted(vital_count: 4, vital_size: 2)
  expect not is_free_work_accepted(vital_count: 8, vital_size: 2)
}
