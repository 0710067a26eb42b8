// The rules of NOTES.md, in the terms of a whole call. `calls.hold` claims each of them.
// Nothing here is built into the program, and nothing here calls the code that it judges.
import time
import ./line { Round }
import ./loads { Load, Vehicle, differ_only_in_name, is_one_load }
import ./memory { Memory, Noes, TruckLoad }
import ./minutes { Minute }
import ./rules { RuleChange, Rules }
import ./sheet { Answer, Entry, LoadEntry, Notice, Outcome, Sheet }
import ./trucks { Job, Number, Reason, Status, Truck, is_one_truck }

// True if one of the entries says this about the truck.
pub spec fn says<T: Equal>(entries: [Entry<T>], number: Number, what: T) -> Bool {
  any entry in entries { entry.number == number and entry.what == what }
}

// True if one of the answers is for this name of a load, under just this spelling of the truck.
pub spec fn has_answer(answers: [Answer], number: Number, load_name: Text) -> Bool {
  any answer in answers { answer.number == number and answer.load_name == load_name }
}

pub spec fn is_taker(round: Round, number: Number) -> Bool {
  round.taker is some(taker) and taker.number == number
}

pub spec fn took_a_load(rounds: [Round], number: Number) -> Bool {
  any round in rounds { is_taker(round, number) }
}

// Below, `before` is the line when the call began, `order` is the line as it stands before the
// first load is offered, and `earlier` is the rounds that came before the one in question. `memory`
// is what's remembered of the day's earlier sheets.

// No `accepts` gets a truck the load that this very sheet says it refused (rule 8).
pub spec fn is_unwilling(
  number: Number,
  load: Load,
  before: [Truck],
  sheet: Sheet,
  memory: Memory,
) -> Bool {
  refuses(number, load, before, sheet)
    or ((has_answer(sheet.declines, number, load.name) or said_no(memory.noes, number, load))
      and not accepts(number, load, sheet))
}

pub spec fn said_no(noes: [Noes], number: Number, load: Load) -> Bool {
  any no in noes {
    is_one_load(no.load, load) and any other in no.numbers { is_one_truck(number, other) }
  }
}

// True if the sheet enters the truck, under any spelling, as declining the same load.
pub spec fn declines(number: Number, load: Load, sheet: Sheet) -> Bool {
  any offered in sheet.loads {
    is_one_load(offered.load, load) and any entry in sheet.declines {
      entry.load_name == offered.load.name and is_one_truck(number, entry.number)
    }
  }
}

// Likewise for accepting it.
pub spec fn accepts(number: Number, load: Load, sheet: Sheet) -> Bool {
  any offered in sheet.loads {
    is_one_load(offered.load, load) and any entry in sheet.accepts {
      entry.load_name == offered.load.name and is_one_truck(number, entry.number)
    }
  }
}

// Likewise for refusing it.
pub spec fn refuses(number: Number, load: Load, before: [Truck], sheet: Sheet) -> Bool {
  any truck in before {
    refused_load(truck, load, sheet) and is_one_truck(number, truck.number)
  }
}

// True if the sheet has a `refused` or a `declines` under just this spelling.
pub spec fn has_a_no(number: Number, sheet: Sheet) -> Bool {
  says(sheet.outcomes, number, :refused) or any entry in sheet.declines { entry.number == number }
}

pub spec fn has_noes_under_two_spellings(sheet: Sheet) -> Bool {
  any a: Number {
    any b: Number {
      a != b and is_one_truck(a, b) and has_a_no(a, sheet) and has_a_no(b, sheet)
    }
  }
}

pub spec fn has_no_accepts(number: Number, sheet: Sheet) -> Bool {
  every entry in sheet.accepts { not is_one_truck(number, entry.number) }
}

pub spec fn is_free(truck: Truck, earlier: [Round]) -> Bool {
  truck.status is :waiting and not took_a_load(earlier, truck.number)
}

pub spec fn is_able_and_willing(
  truck: Truck,
  load: Load,
  before: [Truck],
  sheet: Sheet,
  memory: Memory,
) -> Bool {
  loads.is_eligible(truck.vehicle, load)
    and not is_unwilling(truck.number, load, before, sheet, memory)
}

// True if the load went to a truck behind the one at `at`, or to no truck.
pub spec fn went_past(round: Round, order: [Truck], at: Int) -> Bool {
  every place, truck in order {
    if place <= at { not is_taker(round, truck.number) }
  }
}

// Rule 1.
pub spec fn skips_no_turn(
  round: Round,
  earlier: [Round],
  order: [Truck],
  before: [Truck],
  sheet: Sheet,
  memory: Memory,
) -> Bool {
  every at, truck in order {
    if is_free(truck, earlier) and is_able_and_willing(truck, round.load, before, sheet, memory) {
      not went_past(round, order, at)
    }
  }
}

// Rule 2.
pub spec fn has_fit_taker(
  round: Round,
  earlier: [Round],
  order: [Truck],
  before: [Truck],
  sheet: Sheet,
  memory: Memory,
) -> Bool {
  round.taker is none or any truck in order {
    round.taker is some(taker)
      and taker == Truck { ..truck, status: taker.status }
      and is_free(truck, earlier)
      and is_able_and_willing(truck, round.load, before, sheet, memory)
  }
}

pub spec fn is_true_of(
  reason: Reason,
  truck: Truck,
  load: Load,
  before: [Truck],
  sheet: Sheet,
  memory: Memory,
) -> Bool {
  match reason {
    :ineligible(mismatch) => loads.is_true_mismatch(mismatch, truck.vehicle, load)
    :declined => is_unwilling(truck.number, load, before, sheet, memory)
      and loads.is_eligible(truck.vehicle, load)
  }
}

// Rule 3.
pub spec fn gives_true_reasons(
  round: Round,
  earlier: [Round],
  order: [Truck],
  before: [Truck],
  sheet: Sheet,
  memory: Memory,
) -> Bool {
  (every at, truck in order {
    if is_free(truck, earlier) and went_past(round, order, at) {
      any pass in round.passes { pass.number == truck.number }
    }
  })
    and every pass in round.passes {
      any at, truck in order {
        truck.number == pass.number
          and is_free(truck, earlier)
          and went_past(round, order, at)
          and is_true_of(pass.reason, truck, round.load, before, sheet, memory)
      }
    }
}

// Rules 1 to 3, for each of the sheet's loads in the order written.
pub spec fn rounds_are_fair(
  rounds: [Round],
  order: [Truck],
  before: [Truck],
  sheet: Sheet,
  memory: Memory,
) -> Bool {
  rounds.size == sheet.loads.size and every k, round in rounds {
    round.load == sheet.loads[k].load
      and skips_no_turn(round, rounds[..k], order, before, sheet, memory)
      and has_fit_taker(round, rounds[..k], order, before, sheet, memory)
      and gives_true_reasons(round, rounds[..k], order, before, sheet, memory)
  }
}

pub spec fn find(order: [Truck], number: Number) -> Truck? {
  order.first_where(truck => truck.number == number)
}

// A truck apart from its place and its counts. Where it's optional, none is a truck that isn't
// listed.
pub spec data Standing { owner: Text, vehicle: Vehicle, status: Status }

pub spec fn standing(order: [Truck], number: Number) -> Standing? {
  truck = try find(order, number)
  Standing { owner: truck.owner, vehicle: truck.vehicle, status: truck.status }
}

spec fn job_in(truck: Standing?) -> Job? {
  if (try truck).status is :allotted(job) | :on_trip(job) { job } else { none }
}

pub spec fn after_outcome(start: Standing?, outcome: Outcome) -> Standing? {
  was = try start
  match outcome {
    :departed => if was.status is :allotted(job) {
      Standing { ..was, status: :on_trip(job) }
    } else {
      was
    }
    :canceled | :refused => Standing { ..was, status: :waiting }
  }
}

pub spec fn after_notice(start: Standing?, notice: Notice) -> Standing? {
  match notice {
    :join(owner, vehicle) => Standing { owner, vehicle, status: :waiting }
    :amend(owner, vehicle) => Standing { ..try start, owner, vehicle }
    :back => Standing { ..try start, status: :waiting }
    :on_leave => Standing { ..try start, status: :on_leave }
    :remove => none
  }
}

pub spec fn after_outcomes(
  start: Standing?,
  number: Number,
  entries: [Entry<Outcome>],
) -> Standing? {
  claim (result is none) == (start is none)
  claim if job_in(result) is some(job) { job_in(start) == job and not is_released(number, entries) }

  last = entries.last() else return start
  earlier = after_outcomes(start, number, entries[..entries.size - 1])
  if last.number == number { after_outcome(earlier, last.what) } else { earlier }
}

pub spec fn after_notices(start: Standing?, number: Number, entries: [Entry<Notice>]) -> Standing? {
  claim if job_in(result) is some(job) { job_in(start) == job }

  last = entries.last() else return start
  earlier = after_notices(start, number, entries[..entries.size - 1])
  if last.number == number { after_notice(earlier, last.what) } else { earlier }
}

pub spec fn after_entries(
  start: [Truck],
  number: Number,
  outcomes: [Entry<Outcome>],
  notices: [Entry<Notice>],
) -> Standing? {
  after_notices(after_outcomes(standing(start, number), number, outcomes), number, notices)
}

// What yesterday's line and the entries about this one truck say of it.
pub spec fn as_entered(before: [Truck], sheet: Sheet, number: Number) -> Standing? {
  after_entries(before, number, sheet.outcomes, sheet.notices)
}

// Each of the union's numbers is the last that the sheet gives for it, or else yesterday's.
pub spec fn rules_as_entered(before: Rules, changes: [RuleChange]) -> Rules {
  last = changes.last() else return before
  earlier = rules_as_entered(before, changes[..changes.size - 1])
  match last {
    :short_km(short_km) => Rules { ..earlier, short_km }
    :short_trips(short_trips) => Rules { ..earlier, short_trips }
    :refusals(refusals) => Rules { ..earlier, refusals }
  }
}

// A book's first sheet may have any date.
pub spec fn date_fits(book_date: time.Date?, date: time.Date) -> Bool {
  last = book_date else return true
  last < date and date.day_number() <= last.day_number() + 28
}

pub spec fn is_next_call(book_date: time.Date?, last_call: Int, sheet: Sheet) -> Bool {
  book_date == sheet.date and sheet.call_number == last_call + 1
}

pub spec fn outcome_fits(start: Standing?, outcome: Outcome) -> Bool {
  was = start else return false
  was.status is :allotted(_) or (was.status is :on_trip(_) and outcome is :canceled)
}

pub spec fn notice_fits(start: Standing?, notice: Notice) -> Bool {
  was = start else return notice is :join(_, _)
  match notice {
    :join(_, _) => false
    :back => was.status is :on_trip(_) | :on_leave
    :on_leave => was.status is :waiting
    :amend(_, _) | :remove => was.status is :waiting | :on_leave
  }
}

// True if the entry is a join under this number, or under another spelling of it.
pub spec fn joins_as(entry: Entry<Notice>, number: Number) -> Bool {
  entry.what is :join(_, _) and is_one_truck(number, entry.number)
}

pub spec fn outcomes_fit(start: [Truck], entries: [Entry<Outcome>]) -> Bool {
  every k, entry in entries {
    outcome_fits(
      after_outcomes(standing(start, entry.number), entry.number, entries[..k]),
      entry.what,
    )
  }
}

pub spec fn notices_fit(
  start: [Truck],
  outcomes: [Entry<Outcome>],
  entries: [Entry<Notice>],
) -> Bool {
  every k, entry in entries {
    notice_fits(after_entries(start, entry.number, outcomes, entries[..k]), entry.what)
      and every other: Number {
        if joins_as(entry, other) { after_entries(start, other, outcomes, entries[..k]) is none }
      }
  }
}

// A decline needs a waiting truck, unless it only repeats that the truck refused the load.
pub spec fn decline_fits(entry: Answer, before: [Truck], sheet: Sheet) -> Bool {
  as_entered(before, sheet, entry.number)?.status == :waiting or any truck in before {
    truck.number == entry.number and any offered in sheet.loads {
      offered.load.name == entry.load_name and refused_load(truck, offered.load, sheet)
    }
  }
}

// Only the clerk knows whether a renamed load is the one that a truck refused, so a later sheet's
// `load` needs an answer from each waiting truck that may have.
pub spec fn has_its_answers(
  entry: LoadEntry,
  before: [Truck],
  sheet: Sheet,
  memory: Memory,
) -> Bool {
  sheet.call_number == 1 or entry.is_again or every number: Number {
    if as_entered(before, sheet, number)?.status == :waiting
        and is_like_refused(number, entry.load, before, sheet, memory) {
      has_answer(sheet.declines, number, entry.load.name) or accepts(number, entry.load, sheet)
    }
  }
}

// True if each entry suits what its truck is doing by the time that the entry is applied, no load
// has had a truck already, and none lacks an answer that it needs.
pub spec fn sheet_fits(before: [Truck], sheet: Sheet, memory: Memory) -> Bool {
  outcomes_fit(before, sheet.outcomes)
    and notices_fit(before, sheet.outcomes, sheet.notices)
    and sheet.declines.all(entry => decline_fits(entry, before, sheet))
    and sheet.accepts.all(entry => as_entered(before, sheet, entry.number)?.status == :waiting)
    and sheet.loads.all(
      entry => load_fits(entry.load, before, sheet.outcomes)
        and not was_delivered(memory.delivered, entry.load)
    )
    and sheet.loads.all(entry => has_its_answers(entry, before, sheet, memory))
}

// True if the load's taker, if any, ends the call with that load as its job.
pub spec fn is_recorded(round: Round, after: [Truck], rules: Rules) -> Bool {
  if round.taker is some(taker) {
    find(after, taker.number) == taker
      and taker.status is :allotted(job)
      and job.load == round.load
      and job.keeps_place
        == (round.load.km <= rules.short_km and taker.short_trips < rules.short_trips)
  } else {
    true
  }
}

pub spec fn job_of(truck: Truck) -> Job? {
  match truck.status {
    :allotted(job) | :on_trip(job) => job
    :waiting | :on_leave => none
  }
}

// True if the truck is allotted the load, or is away with it.
pub spec fn has_load(truck: Truck, load: Load) -> Bool {
  job_of(truck) is some(job) and is_one_load(job.load, load)
}

// True if the truck came into the call with the load, and the sheet says that it refused.
pub spec fn refused_load(truck: Truck, load: Load, sheet: Sheet) -> Bool {
  has_load(truck, load) and says(sheet.outcomes, truck.number, :refused)
}

// True if the truck came into the call with this load from an earlier day, and the sheet says that
// it refused.
pub spec fn refused_old_load(truck: Truck, load: Load, sheet: Sheet) -> Bool {
  job_of(truck) is some(job)
    and job.load == load
    and job.date < sheet.date
    and says(sheet.outcomes, truck.number, :refused)
}

pub spec fn lists(jobs: [TruckLoad], number: Number, load: Load) -> Bool {
  any job in jobs { is_one_truck(number, job.number) and job.load == load }
}

// True if this sheet or another of today's enters the truck, under any spelling, as refusing this
// load of an earlier day.
pub spec fn has_refused_old(
  number: Number,
  load: Load,
  before: [Truck],
  sheet: Sheet,
  memory: Memory,
) -> Bool {
  lists(memory.old_refusals, number, load) or any truck in before {
    is_one_truck(number, truck.number) and refused_old_load(truck, load, sheet)
  }
}

pub spec fn still_refuses(
  number: Number,
  load: Load,
  before: [Truck],
  sheet: Sheet,
  memory: Memory,
) -> Bool {
  has_refused_old(number, load, before, sheet, memory)
    and is_unwilling(number, load, before, sheet, memory)
}

// True if the load differs only in name from one that the truck still refuses.
pub spec fn is_like_refused(
  number: Number,
  load: Load,
  before: [Truck],
  sheet: Sheet,
  memory: Memory,
) -> Bool {
  any refused: Load {
    differ_only_in_name(refused, load) and still_refuses(number, refused, before, sheet, memory)
  }
}

// True if the truck's job is called off, by the shipper or by the truck.
pub spec fn is_released(number: Number, outcomes: [Entry<Outcome>]) -> Bool {
  says(outcomes, number, :canceled) or says(outcomes, number, :refused)
}

// True unless the load is one that a truck came into the call with, and wasn't released from.
pub spec fn load_fits(load: Load, before: [Truck], outcomes: [Entry<Outcome>]) -> Bool {
  every truck in before {
    if has_load(truck, load) { is_released(truck.number, outcomes) }
  }
}

// True if the truck came into the call with the load, and is back without being released from it.
pub spec fn delivers(truck: Truck, load: Load, sheet: Sheet) -> Bool {
  has_load(truck, load)
    and says(sheet.notices, truck.number, :back)
    and not is_released(truck.number, sheet.outcomes)
}

pub spec fn was_delivered(delivered: [TruckLoad], load: Load) -> Bool {
  any job in delivered { is_one_load(job.load, load) }
}

// `names.check_names` sees to this.
pub spec fn offers_each_load_once(sheet: Sheet) -> Bool {
  every i in 0..sheet.loads.size {
    every j in 0..i { not is_one_load(sheet.loads[j].load, sheet.loads[i].load) }
  }
}

// True if the truck came into the call with a job, and no entry ends it.
pub spec fn is_still_busy(truck: Truck, sheet: Sheet) -> Bool {
  job_of(truck) is not none
    and not is_released(truck.number, sheet.outcomes)
    and not says(sheet.notices, truck.number, :back)
}

pub spec fn has_same_job(truck: Truck, order: [Truck]) -> Bool {
  find(order, truck.number) is some(now) and job_of(now) == job_of(truck)
}

// True if the shipper cancels, and the truck doesn't then go on leave or leave the union.
pub spec fn returns_to_line(number: Number, sheet: Sheet) -> Bool {
  says(sheet.outcomes, number, :canceled)
    and not says(sheet.notices, number, :on_leave)
    and not says(sheet.notices, number, :remove)
}

pub spec fn refusals_of(order: [Truck], number: Number) -> Int {
  find(order, number)?.refusals else 0
}

pub spec fn declined_in_turn(rounds: [Round], number: Number) -> Bool {
  any round in rounds {
    any pass in round.passes { pass.number == number and pass.reason is :declined }
  }
}

// True if the call gives a ground for counting a refusal against the truck.
pub spec fn is_refuser(number: Number, sheet: Sheet, rounds: [Round]) -> Bool {
  says(sheet.outcomes, number, :refused)
    or (declined_in_turn(rounds, number) and not took_a_load(rounds, number))
}

pub spec fn was_counted(counted: [Number], number: Number) -> Bool {
  any other in counted { is_one_truck(number, other) }
}

// True if one more refusal would lose the truck its place.
pub spec fn is_on_last_refusal(truck: Truck, rules: Rules) -> Bool {
  truck.refusals + 1 >= rules.refusals
}

// True if the truck leaves the union, or comes back from leave or from a trip that used its turn.
pub spec fn gives_up_place(
  truck: Truck,
  outcomes: [Entry<Outcome>],
  notices: [Entry<Notice>],
) -> Bool {
  is_on_leave = truck.status is :on_leave or says(notices, truck.number, :on_leave)
  used_turn =
    job_of(truck) is some(job) and not job.keeps_place and not is_released(truck.number, outcomes)
  says(notices, truck.number, :remove)
    or (says(notices, truck.number, :back) and (is_on_leave or used_turn))
}

// True if `now` has the deliveries, the refusals of earlier days' loads and the noes of `earlier`
// and of this sheet, and no others, less the noes that this sheet withdraws.
pub spec fn remembers(now: Memory, earlier: Memory, before: [Truck], sheet: Sheet) -> Bool {
  (every load: Load {
    was_delivered(now.delivered, load)
      == (was_delivered(earlier.delivered, load)
        or any truck in before { delivers(truck, load, sheet) })
  })
    and (every job: TruckLoad {
      now.old_refusals.has(job)
        == (earlier.old_refusals.has(job) or any truck in before {
          truck.number == job.number and refused_old_load(truck, job.load, sheet)
        })
    })
    and every number: Number {
      every load: Load {
        said_no(now.noes, number, load)
          == (not accepts(number, load, sheet)
            and (said_no(earlier.noes, number, load)
              or declines(number, load, sheet)
              or refuses(number, load, before, sheet)))
      }
    }
}

// True if the day's one refusal is counted against the truck at this call.
pub spec fn is_first_counted(
  number: Number,
  sheet: Sheet,
  penalties: [Minute],
  memory: Memory,
) -> Bool {
  not was_counted(memory.counted, number)
    and (says(sheet.outcomes, number, :refused)
      or any minute in penalties { minute.number == number })
}

pub spec fn counts_no_second(minutes: [Minute], memory: Memory) -> Bool {
  every minute in minutes {
    if minute.event is :refused(_) | :declined(_) { not was_counted(memory.counted, minute.number) }
  }
}

pub spec fn counts_each_once(minutes: [Minute]) -> Bool {
  every i in 0..minutes.size {
    every j in 0..i {
      if minutes[i].event is :refused(_) | :declined(_)
          and minutes[j].event is :refused(_) | :declined(_) {
        not is_one_truck(minutes[j].number, minutes[i].number)
      }
    }
  }
}

pub spec fn is_entered_as_refused(number: Number, outcomes: [Entry<Outcome>]) -> Bool {
  any entry in outcomes {
    entry.what is :refused and is_one_truck(entry.number, number)
  }
}
