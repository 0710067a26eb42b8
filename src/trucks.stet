// A member's truck, and what it's doing.
import time
import ./loads { Load, Mismatch, Vehicle }
import ./rules { Rules }

// A registration number, in capitals and without hyphens. Leading zeros are kept as written.
pub type Number = Text where not it.is_empty() and it.bytes.all(c => c is 'A'..='Z' | '0'..='9')

// Returns what's left of a number once each run of digits is read as a number. `is_in_run` says
// that a digit came just before.
spec fn without_leading_zeros(rest: [u8], is_in_run: Bool) -> [u8] {
  claim result.last() == rest.last()

  first = rest.first() else return []
  if not is_in_run and first == '0' and rest.size > 1 and rest[1].is_digit() {
    without_leading_zeros(rest[1..], false)
  } else {
    [first] + without_leading_zeros(rest[1..], first.is_digit())
  }
}

// True if the two numbers differ only by leading zeros, or not at all.
pub spec fn is_one_truck(a: Number, b: Number) -> Bool {
  without_leading_zeros(a.bytes, false) == without_leading_zeros(b.bytes, false)
}

// Each join asks this about every truck on the list, so it builds no text.
pub fn is_same_truck(a: Number, b: Number) -> Bool {
  claim result == is_one_truck(a, b)

  if a.bytes.last() != b.bytes.last() { return false }  // This settles most pairs at once.

  var left = a.bytes, right = b.bytes, is_in_run = false
  loop {
    invariant is_one_truck(a, b)
      == (without_leading_zeros(left, is_in_run) == without_leading_zeros(right, is_in_run))

    if not is_in_run and starts_with_spare_zero(left) {
      left = left[1..]
    } else if not is_in_run and starts_with_spare_zero(right) {
      right = right[1..]
    } else if left.is_empty() or right.is_empty() or left[0] != right[0] {
      return left.is_empty() and right.is_empty()
    } else {
      is_in_run = left[0].is_digit()
      left = left[1..]
      right = right[1..]
    }
  }
}

fn starts_with_spare_zero(rest: [u8]) -> Bool { rest is ['0', '0'..='9', ..] }

// True if one of the numbers is this truck's, under any spelling.
pub fn is_among(number: Number, numbers: [Number]) -> Bool {
  claim result == any other in numbers { is_one_truck(number, other) }

  numbers.any(other => is_same_truck(number, other))
}

// Returns two of the numbers that are different spellings of one truck's, if there are any.
pub fn two_spellings(numbers: [Number]) -> (Number, Number)? {
  claim (result is none) == every a in numbers {
    every b in numbers { a == b or not is_one_truck(a, b) }
  }

  for number in numbers {
    other =
      numbers.first_where(each => is_same_truck(number, each) and each != number) else continue
    return (number, other)
  }

  none
}

// `keeps_place` is settled at the allotment, so that a later change of rules can't take it back.
pub data Job { load: Load, date: time.Date, keeps_place: Bool }

pub type Status = waiting | allotted(Job) | on_trip(Job) | on_leave

pub data Truck {
  number: Number,
  owner: Text,
  vehicle: Vehicle,
  status: Status = :waiting,
  short_trips: Size = 0,  // Those made since it last went to the back.
  refusals: Size = 0,     // Those counted since it last finished a trip or went to the back.
}

pub fn Truck.has_job(self) -> Bool {
  // The line's claims about cancellation rest on this.
  claim result == (@status is not :waiting and @status is not :on_leave)

  @status is :allotted(_) | :on_trip(_)
}

pub fn Truck.has_load(self, load: Load) -> Bool {
  @status is :allotted(job) | :on_trip(job) and job.load.is_same_as(load)
}

pub fn Truck.summary(self) -> Text {
  match @status {
    :waiting => "{@number} is waiting"
    :allotted(job) => "{@number} is allotted {job.load.name}"
    :on_trip(job) => "{@number} is away with {job.load.name}"
    :on_leave => "{@number} is on leave"
  }
}

pub fn Truck.job_for(self, load: Load, date: time.Date, rules: Rules) -> Job {
  Job { load, date, keeps_place: rules.keeps_place(load.km, @short_trips) }
}

// A load, and the trucks that are unwilling to carry it.
pub data Offer { load: Load, declined_by: Set<Number> = Set() }

// Why a waiting truck is passed over.
pub type Reason = ineligible(Mismatch) | declined

// True if the truck is waiting, and is eligible and willing to carry the load.
pub spec fn would_carry(truck: Truck, offer: Offer) -> Bool {
  truck.status is :waiting
    and loads.is_eligible(truck.vehicle, offer.load)
    and not offer.declined_by.has(truck.number)
}

pub spec fn is_true_reason(reason: Reason, truck: Truck, offer: Offer) -> Bool {
  match reason {
    :ineligible(mismatch) => loads.is_true_mismatch(mismatch, truck.vehicle, offer.load)
    :declined =>
      offer.declined_by.has(truck.number) and loads.is_eligible(truck.vehicle, offer.load)
  }
}

// Eligibility comes first, so that nobody is blamed for declining a load that they couldn't carry.
pub fn Truck.reason_to_pass(self, offer: Offer) -> Reason? {
  claim if @status is :waiting { (result is none) == would_carry(self, offer) }
  claim if result is some(reason) { is_true_reason(reason, self, offer) }

  if @vehicle.mismatch(offer.load) is some(mismatch) { return :ineligible(mismatch) }
  if offer.declined_by.has(@number) { :declined } else { none }
}
