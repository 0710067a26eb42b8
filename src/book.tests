// Runs a union for weeks, from written sheets to saved bytes, beside a model that works as a clerk
// with paper tokens would: the lowest token goes first, and going to the back is taking a new one.
import random

type Doing = waiting | allotted | on_trip | on_leave

data Member {
  token: Int,
  is_tanker: Bool,
  tonnes: Int,
  is_national: Bool,
  doing: Doing = :waiting,
  keeps_token: Bool = false,
  short_trips: Int = 0,
  refusals: Int = 0,
  was_behind: List<Text> = [],  // The trucks that waited behind it when it got its job.
}

// The model writes each entry on `sheet` as it acts on it.
type Union {
  rng: random.Rng,
  members: Map<Text, Member> = Map(),
  tokens_issued: Int = 0,
  short_km: Int = 100,
  short_trips: Int = 2,
  refusals: Int = 3,
  sheet: Text = "",
}

const fleet: List<Text> = ["A", "B", "C", "D", "E", "F", "G", "H"]

fn Union.one_in(edit self, n: Int) -> Bool { @rng.below(n) == 0 }

fn Union.write(edit self, entry: Str) { @sheet.add("{entry}\n") }

fn Union.shuffled_fleet(edit self) -> List<Text> {
  var numbers = copy fleet
  @rng.shuffle(edit numbers)
  numbers
}

fn Union.waiting(self) -> List<Text> {
  @members.keys()
    .filter(number => @members[number].doing is :waiting)
    .sorted_by(number => @members[number].token)
}

fn Union.give_new_token(edit self, number: Str) {
  @tokens_issued += 1
  @members[number] = Member {
    ..@members[number],
    token: @tokens_issued,
    doing: :waiting,
    short_trips: 0,
    refusals: 0,
  }
}

fn Union.count_refusal(edit self, number: Str) {
  @members[number].refusals += 1
  if @members[number].refusals >= @refusals { @give_new_token(number) }
}

fn Union.change_rules(edit self) {
  @short_km = 99 + @rng.below(3)
  @short_trips = @rng.below(4)
  @refusals = 1 + @rng.below(3)
  @write("rule short-km {@short_km}\nrule short-trips {@short_trips}\nrule refusals {@refusals}")
}

// Returns the trucks that refused their allotments.
fn Union.enter_outcomes(edit self) -> List<Text> {
  var refusers = List<Text>()
  for number in @shuffled_fleet() {
    doing = @members.get(number)?.doing else continue
    if doing is :allotted | :on_trip and @one_in(5) {
      @write("canceled {number}")
      @members[number].doing = :waiting
      order = @waiting()
      place = order.find(number) else panic("it's waiting")
      expect not order[..place].any(ahead => @members[number].was_behind.has(ahead))
    } else if doing is :allotted and @one_in(4) {
      @write("refused {number}")
      @members[number].doing = :waiting
      @count_refusal(number)
      refusers.push(number)
    } else if doing is :allotted and not @one_in(5) {
      @write("departed {number}")
      @members[number].doing = :on_trip
    }
  }

  refusers
}

fn Union.describe(edit self, verb: Str, number: Str, was: Member) {
  is_tanker = @one_in(4)
  tonnes = 9 + @rng.below(3)
  is_national = not @one_in(3)
  @members[number] = Member { ..was, is_tanker, tonnes, is_national }
  @write("{verb} {number} {body_word(is_tanker)} {tonnes}t {permit_word(is_national)}")
}

fn body_word(is_tanker: Bool) -> Str {
  if is_tanker { "tanker" } else { "open" }
}

fn permit_word(is_national: Bool) -> Str {
  if is_national { "national" } else { "state" }
}

fn Union.enter_notice(edit self, number: Str) {
  member = @members.get(number) else {
    @describe("join", number, Member { token: 0, is_tanker: false, tonnes: 0, is_national: false })
    return @give_new_token(number)
  }

  if member.doing is :on_trip | :on_leave and @one_in(2) {
    @write("back {number}")
    if member.doing is :on_leave or not member.keeps_token { return @give_new_token(number) }
    @members[number] = Member {
      ..member,
      doing: :waiting,
      short_trips: member.short_trips + 1,
      refusals: 0,
    }
  } else if member.doing is :waiting and @one_in(15) {
    @write("on-leave {number}")
    @members[number].doing = :on_leave
  } else if member.doing is :waiting | :on_leave and @one_in(15) {
    @describe("amend", number, member)
  } else if member.doing is :waiting | :on_leave and @one_in(30) {
    @write("remove {number}")
    _ = @members.swap_remove(number)
  }
}

// Returns the trucks that were passed over and then the taker, as in "A:unfit B:declined C".
fn Union.offer_load(edit self, name: Str, edit decliners: List<Text>) -> Text {
  is_tanker = @one_in(4)
  tonnes = 8 + @rng.below(4)
  km = 99 + @rng.below(4)
  is_national = @one_in(2)
  @write("load {name} {body_word(is_tanker)} {tonnes}t {km}km {permit_word(is_national)} to X")

  order = @waiting()
  var unwilling = List<Text>(), heard = ""
  for number in order {
    if @one_in(3) { unwilling.push(number) }
  }

  for number in unwilling { @write("declines {number} {name}") }
  for place, number in order {
    edit member = @members[number]
    if member.is_tanker != is_tanker
        or member.tonnes < tonnes
        or (is_national and not member.is_national) {
      heard.add("{number}:unfit ")
    } else if unwilling.has(number) {
      heard.add("{number}:declined ")
      decliners.push(number)
    } else {
      member.doing = :allotted
      member.keeps_token = km <= @short_km and member.short_trips < @short_trips
      member.was_behind = order[place + 1..]
      return heard + number
    }
  }

  heard
}

fn Union.hold_morning(edit self, date: time.Date) -> List<Text> {
  @sheet = "date {date}\n"
  if @one_in(10) { @change_rules() }
  refusers = @enter_outcomes()
  for number in @shuffled_fleet() { @enter_notice(number) }

  var calls = List<Text>(), decliners = List<Text>()
  for load in 0..@rng.below(5) { calls.push(@offer_load("L{load}", edit decliners)) }
  for number in @waiting() {
    if decliners.has(number) and not refusers.has(number) { @count_refusal(number) }
  }

  calls
}

test "weeks of mornings match the model" (seed: u64) {
  var union = Union { rng: random.new(seed) }, saved = encode(Book { register: Register {} })
  for day in 1..=28 {
    expected = union.hold_morning(time.Date.of(2027, 2, day) else panic("that's a date"))
    var book = decode(saved)
    held = book.enter(union.sheet)
    saved = encode(book)

    calls = held.calls.map(call => {
      passes = call.passes.map(
        pass => "{pass.number}:{if pass.reason is :declined { "declined" } else { "unfit" }} "
      )
      passes.join("") + (call.taker?.number else "")
    })

    expect calls == expected

    order = book.register.line.trucks
    expect order.filter(truck => truck.status is :waiting).map(truck => "{truck.number}")
      == union.waiting()
    expect order.size == union.members.size
    for truck in order {
      member = union.members[truck.number]
      expect (truck.refusals, truck.short_trips) == (member.refusals, member.short_trips)
      expect truck.has_job() == (member.doing is :allotted | :on_trip)
    }
  }
}
