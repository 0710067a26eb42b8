// What a call records of each truck, for its report.
import ./line { Penalty, Return }
import ./trucks { Number }

// Something that happened to a truck, apart from being offered for a load.
pub type Event =
  | departed
  | canceled
  | refused(Penalty)
  | refused_uncounted
  | declined(Penalty)
  | back(Return)
  | on_leave
  | joined
  | amended
  | removed

pub data Minute { number: Number, event: Event }
