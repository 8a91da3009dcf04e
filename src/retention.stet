// A project's retention policy.

pub type KeepNewest = Int where 0 <= it <= 1_000_000
pub type KeepDays = Int where 0 <= it <= 1_000_000

// A project keeps its `newest` releases, and all that are less than `days` old.
pub data Policy { newest: KeepNewest, days: KeepDays }
