// A project's retention policy, and which releases it protects.
import time

pub type KeepNewest = Int where 0 <= it <= 1_000_000
pub type KeepDays = Int where 0 <= it <= 1_000_000

// A project keeps its `newest` releases, and all that are less than `days` old.
pub data Policy { newest: KeepNewest, days: KeepDays }

pub type Protection = pinned | newest | recent

// Which of a project's listed releases count as its newest. It goes by date, so releases of the
// same day stay or go together, since nothing says which of them is the newer.
pub type Newest = no_release | since(time.Date) | every_release

pub fn Newest.includes(self, date: time.Date) -> Bool {
  match self {
    :no_release => false
    :since(earliest) => date >= earliest
    :every_release => true
  }
}

// Returns why a listed release has to stay, or none if it may go. `age` is in days.
pub fn Policy.protection(self, is_pinned: Bool, is_newest: Bool, age: Int) -> Protection? {
  claim (result is none) == (not is_pinned and not is_newest and age >= @days)

  if is_pinned {
    :pinned
  } else if is_newest {
    :newest
  } else if age < @days {
    :recent
  } else {
    none
  }
}
