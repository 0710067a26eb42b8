// The text that the clerk reads out and pins up.
import unicode
import ./calls { Call, Register }
import ./line { Penalty, Round }
import ./loads { Load, Vehicle, Weight }
import ./minutes { Event, Minute }
import ./rules { Rules }
import ./trucks { Job, Reason, Truck }

type Row = List<Text>

pub fn of_call(call: Call) -> Text {
  rules = call.register.rules
  heading(call.register)
    + section("Outcomes and reports", call.minutes.map(minute => minute_row(minute, rules)))
    + section("Allotments", call.rounds.map(round => allotment_row(round)))
    + call.rounds.map(round => passed_over(round)).join("")
    + section("Refusals counted", call.penalties.map(minute => minute_row(minute, rules)))
    + standings(call.register.line.trucks)
}

pub fn of_register(register: Register) -> Text {
  heading(register) + standings(register.line.trucks)
}

fn heading(register: Register) -> Text {
  title = if register.date is some(date) {
    "Turn list of {date}"
      + if register.call_number == 1 { "" } else { ", call {register.call_number}" }
  } else {
    "Turn list, with no morning yet"
  }

  rules = register.rules
  "{title}\nRules: short-km {rules.short_km}, short-trips {rules.short_trips}, refusals {rules.refusals}\n"
}

// A section with no rows is left out.
fn section(title: Str, rows: [Row]) -> Text {
  if rows.is_empty() { return "" }
  var text = "\n{title}\n"
  for row in unicode.format_table(rows, []).lines() { text.add("  {row.trim_end()}\n") }
  text
}

fn minute_row(minute: Minute, rules: Rules) -> Row {
  [minute.number, event_text(minute.event, rules)]
}

fn event_text(event: Event, rules: Rules) -> Text {
  match event {
    :departed => "departed with its load"
    :canceled => "canceled by the shipper: returns to its place"
    :refused(penalty) => "refused its allotment: {penalty_text(penalty, rules)}"
    :refused_uncounted => "refused its allotment: already counted today, keeps its place"
    :declined(penalty) => "declined in its turn and took no load: {penalty_text(penalty, rules)}"
    :back(:kept_place(trips)) => "back from short trip {trips} of this turn: keeps its place"
    :back(:trip_used_turn) => "back from a trip that used its turn: goes to the back"
    :back(:was_on_leave) => "back from leave: goes to the back"
    :on_leave => "goes on leave"
    :joined => "joins at the back"
    :amended => "details amended"
    :removed => "removed from the list"
  }
}

fn penalty_text(penalty: Penalty, rules: Rules) -> Text {
  effect = if penalty.lost_place { "goes to the back" } else { "keeps its place" }
  "refusal {penalty.refusals} of {rules.refusals}, {effect}"
}

fn allotment_row(round: Round) -> Row {
  taker = round.taker else return [round.load.name, cargo(round.load), "no truck"]
  [round.load.name, cargo(round.load), taker.number, taker.owner]
}

fn passed_over(round: Round) -> Text {
  rows: List<Row> = round.passes.map(pass => [pass.number, reason_text(pass.reason, round.load)])
  section("Passed over for {round.load.name}", rows)
}

fn reason_text(reason: Reason, load: Load) -> Text {
  match reason {
    :declined => "declined the load"
    :ineligible(:wrong_body(body)) =>
      "body is {body.name}, load needs {load.bodies.map(each => each.name).join(" or ")}"
    :ineligible(:too_small(capacity)) => "carries {tonnes(capacity)}, load is {tonnes(load.weight)}"
    :ineligible(:state_permit_only) => "permit is state, load needs national"
  }
}

// Lists each truck under one of three headings. Only those that are waiting have a rank.
fn standings(order: [Truck]) -> Text {
  var waiting = List<Row>(), allotted = List<Row>(), away = List<Row>()
  for truck in order {
    match truck.status {
      :waiting => waiting.push(waiting_row(waiting.size + 1, truck))
      :allotted(job) => allotted.push(job_row(truck, job))
      :on_trip(job) => away.push(job_row(truck, job))
      :on_leave => away.push([truck.number, truck.owner, "on leave"])
    }
  }

  (if waiting.is_empty() {
    "\nNo truck is waiting\n"
  } else {
    section("Waiting, in order", waiting)
  })
    + section("Allotted", allotted)
    + section("Away", away)
}

fn waiting_row(rank: Int, truck: Truck) -> Row {
  var counts = List<Text>()
  if truck.short_trips > 0 {
    counts.push(truck.short_trips.with_noun("short trip", "short trips"))
  }

  if truck.refusals > 0 { counts.push(truck.refusals.with_noun("refusal", "refusals")) }
  ["{rank}", truck.number, truck.owner, vehicle_text(truck.vehicle), counts.join(", ")]
}

fn job_row(truck: Truck, job: Job) -> Row {
  effect = if job.keeps_place { "keeps its place" } else { "uses its turn" }
  [truck.number, truck.owner, "{job.load.name} of {job.date}", cargo(job.load), effect]
}

fn vehicle_text(vehicle: Vehicle) -> Text {
  "{vehicle.body.name} {tonnes(vehicle.capacity)} {vehicle.permit.name}"
}

fn cargo(load: Load) -> Text { "{tonnes(load.weight)} to {load.destination}, {load.km}km" }

fn tonnes(weight: Weight) -> Text { "{weight.text().without_trailing_zeros()}t" }
