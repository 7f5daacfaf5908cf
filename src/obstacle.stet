// The reasons that a group is given. cut.stet says exactly when each is true.

// Why a group can't be split on a key.
pub table Obstacle | explanation: Str {
  one_value        | "all of its members have the same value"
  too_small        | "every cut leaves a side too small"
  too_alike        | "every cut with big enough sides leaves one with too few different answers"
  gave_up          | "the search for a way to divide its categories reached search_limit"
  one_band         | "all of its members are in one band"
}

pub Obstacle is Shown {
  fn text(self) -> Text { @explanation }
}
