// A report that a component failed, wholly or in part.
import ./spans { Second }

pub type LostPercent = Int where 1 <= it <= 100

// A false alarm is retracted and not removed, so that it stays on record who waived it.
pub data Failure {
  component: Text,
  percent: LostPercent,
  started_at: Second,
  ended_at: Second?,
  reported_by: Text,
  retracted_by: Text? = none,
}

pub fn Failure.is_open(self) -> Bool { @ended_at is none and @retracted_by is none }

// A report can be ended once and retracted once, and can't change in any other way.
pub fn Failure.may_become(self, next: Failure) -> Bool {
  next == Failure {
    ..self,
    ended_at: @ended_at else next.ended_at,
    retracted_by: @retracted_by else next.retracted_by,
  }
}
