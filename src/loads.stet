// Loads, and whether a vehicle is eligible to carry one.
import ./looks { is_same_text, is_same_text_spec }

pub type Body = open | container | tanker | tipper | trailer | reefer

// A national permit also covers loads within the state.
pub type Permit = state | national

pub type Tonnes = Decimal(3)
pub type Weight = Tonnes where it > 0
pub type Km = Int where it > 0

pub data Vehicle { body: Body, capacity: Weight, permit: Permit }

pub data Load {
  name: Text,
  bodies: List<Body>,  // Any one of these will do.
  weight: Weight,
  km: Km,
  permit: Permit,
  destination: Text,
}

// The order of the bodies doesn't matter, and nor do capitals or characters that can't be seen.
pub spec fn is_one_load(a: Load, b: Load) -> Bool {
  is_same_text_spec(a.name, b.name) and have_same_load_details_spec(a, b)
}

pub spec fn differ_only_in_name(a: Load, b: Load) -> Bool {
  have_same_load_details_spec(a, b) and not is_one_load(a, b)
}

// A load's details are all but its name.
spec fn have_same_load_details_spec(a: Load, b: Load) -> Bool {
  (every body: Body { a.bodies.has(body) == b.bodies.has(body) })
    and a.weight == b.weight
    and a.km == b.km
    and a.permit == b.permit
    and is_same_text_spec(a.destination, b.destination)
}

pub fn Load.is_same_as(self, other: Load) -> Bool {
  claim result == is_one_load(self, other)

  is_same_text(@name, other.name) and have_same_load_details(self, other)
}

pub fn Load.is_renamed(self, other: Load) -> Bool {
  claim result == differ_only_in_name(self, other)

  have_same_load_details(self, other) and not @is_same_as(other)
}

fn have_same_load_details(a: Load, b: Load) -> Bool {
  claim result == have_same_load_details_spec(a, b)

  (a.weight, a.km, a.permit) == (b.weight, b.km, b.permit)
    and a.bodies.all(body => b.bodies.has(body))
    and b.bodies.all(body => a.bodies.has(body))
    and is_same_text(a.destination, b.destination)
}

// Why a vehicle isn't eligible for a load, with the fact about the vehicle that rules it out.
pub type Mismatch = wrong_body(Body) | too_small(Weight) | state_permit_only

pub spec fn is_eligible(vehicle: Vehicle, load: Load) -> Bool {
  load.bodies.has(vehicle.body)
    and load.weight <= vehicle.capacity
    and (load.permit == :state or vehicle.permit == :national)
}

pub spec fn is_true_mismatch(mismatch: Mismatch, vehicle: Vehicle, load: Load) -> Bool {
  match mismatch {
    :wrong_body(body) => body == vehicle.body and not load.bodies.has(body)
    :too_small(capacity) => capacity == vehicle.capacity and capacity < load.weight
    :state_permit_only => vehicle.permit == :state and load.permit == :national
  }
}

pub fn Vehicle.mismatch(self, load: Load) -> Mismatch? {
  claim (result is none) == is_eligible(self, load)
  claim if result is some(mismatch) { is_true_mismatch(mismatch, self, load) }

  if not load.bodies.has(@body) { return :wrong_body(@body) }
  if @capacity < load.weight { return :too_small(@capacity) }
  if load.permit == :national and @permit == :state { return :state_permit_only }
  none
}
