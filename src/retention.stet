// A project's retention policy, and which releases it protects.

pub type KeepNewest = Int where 0 <= it <= 1_000_000
pub type KeepDays = Int where 0 <= it <= 1_000_000

// A project keeps its `newest` releases, and all that are less than `days` old.
pub data Policy { newest: KeepNewest, days: KeepDays }

pub type Protection = pinned | newest | recent

// Returns why a listed release has to stay, or none if it may go. `age` is in days, and `newer` is
// how many of the project's listed releases have a later date. So releases of the same day stay or
// go together, since nothing says which of them is the newer.
pub fn Policy.protection(self, is_pinned: Bool, age: Int, newer: Size) -> Protection? {
  claim (result is none) == (not is_pinned and newer >= @newest and age >= @days)

  if is_pinned {
    :pinned
  } else if newer < @newest {
    :newest
  } else if age < @days {
    :recent
  } else {
    none
  }
}
