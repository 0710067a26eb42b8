const wheat = Load {
  name: "L1",
  bodies: [:open, :container],
  weight: 16,
  km: 310,
  permit: :national,
  destination: "Delhi",
}

const lorry = Vehicle { body: :open, capacity: 16, permit: :national }

test "a vehicle with any of the load's bodies can be filled to its capacity" {
  expect Vehicle { ..lorry, body: each(Body.open, Body.container) }.mismatch(wheat) is none
}

test "the body, the capacity and the permit can each rule a vehicle out" {
  expect Vehicle { ..lorry, body: :tanker }.mismatch(wheat) == :wrong_body(:tanker)
  expect Vehicle { ..lorry, capacity: 15.999 }.mismatch(wheat) == :too_small(15.999)
  expect Vehicle { ..lorry, permit: :state }.mismatch(wheat) == :state_permit_only
}

test "either permit covers a load within the state" {
  vehicle = Vehicle { ..lorry, permit: each(Permit.all) }
  expect vehicle.mismatch(Load { ..wheat, permit: :state }) is none
}

test "the order of the bodies and capitals don't make another load" {
  written = Load { ..wheat, name: "l1", bodies: [:container, :open], destination: "DELHI" }
  expect wheat.is_same_as(written)
}

test "a change of name, bodies, weight, distance, permit or destination makes another load" {
  other = each(
    Load { ..wheat, name: "L01" },
    Load { ..wheat, bodies: [:open] },
    Load { ..wheat, weight: 16.001 },
    Load { ..wheat, km: 311 },
    Load { ..wheat, permit: :state },
    Load { ..wheat, destination: "New Delhi" },
  )
  expect not wheat.is_same_as(other) and not other.is_same_as(wheat)
}

// Returns what the character is taken for in the middle of a name or a destination.
fn reading_of(c: Char) -> Text? {
  ["", " "].first_where(plain => {
    is_same_place = Load { ..wheat, destination: "New{c}Delhi" }.is_same_as(Load {
      ..wheat,
      destination: "New{plain}Delhi",
    })

    expect is_same_place
      == Load { ..wheat, name: "L{c}1" }.is_same_as(Load { ..wheat, name: "L{plain}1" })
    is_same_place
  })
}

test "just the listed characters are ignored, or taken for a space" {
  for code in 0..=0x10ffff {
    c = Char.of(u32(code)) else continue
    expect reading_of(c) == match code {
      0xad | 0x200b..=0x200d | 0x2060 | 0xfeff => some("")
      0x20 | 0xa0 | 0x2000..=0x200a | 0x202f => some(" ")
      else => none
    }
  }
}
