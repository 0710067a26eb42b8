// A union that makes up its own calls, and works them out as a clerk with paper tokens would:
// the lowest token goes first, and going to the back is taking a new one. It uses none of the
// program's functions, so that it can't share their mistakes.
import random
import ./sheet { Mistake }

pub type Doing = waiting | allotted | on_trip | on_leave

pub data Goods {
  name: Text = "",
  bodies: Text = "",
  tonnes: Int = 0,
  km: Int = 0,
  is_national: Bool = false,
  town: Text = "",
}

// Returns the load in the one form that all the ways of writing it share.
fn Goods.plain(self) -> Goods {
  var town = @town.upper_ascii()
  for mark in unseen_marks { town = town.replace(mark, "") }
  for space in odd_spaces { town = town.replace(space, " ") }
  Goods {
    ..self,
    bodies: @bodies.split('/').list().sorted().join("/"),
    town: town.words().list().join(" "),
  }
}

const unseen_marks: [Str] = ["\u{ad}", "\u{200b}", "\u{200d}", "\u{2060}", "\u{feff}"]
const odd_spaces: [Str] = ["\u{a0}", "\u{2000}", "\u{200a}", "\u{202f}"]

fn Goods.entry(self) -> Text {
  "load {@name} {@bodies} {@tonnes}t {@km}km {permit_word(@is_national)} to {@town}"
}

pub data Member {
  token: Int = 0,
  owner: Text = "",
  body: Text = "",
  tonnes: Int = 0,
  is_national: Bool = false,
  doing: Doing = :waiting,
  load: Goods = Goods {},
  job: Text = "",  // Its load's date and details, as the report gives them.
  keeps_token: Bool = false,
  short_trips: Int = 0,
  refusals: Int = 0,
  was_behind: List<Text> = [],  // The trucks that waited behind it when it got its job.
}

// A load that a truck has had today. It's called off by `canceled` or `refused`, and not by `back`.
data Haul {
  number: Text,
  goods: Goods,
  is_old: Bool = false,  // It was allotted on an earlier day.
  is_called_off: Bool = false,
  is_delivered: Bool = false,
}

// The order of a sheet's entries only matters within a group.
type Group = rules | outcomes | notices | loads | answers

// A wrong entry has the message that it should be refused with.
data Written { group: Group, text: Text, complaint: Text? = none }

// The model writes each entry down as it acts on it, and puts what the members should be told of it
// in `report`.
pub type Union {
  rng: random.Rng,
  pub readonly members: Map<Text, Member> = Map(),
  tokens_issued: Int = 0,
  short_km: Int = 100,
  short_trips: Int = 2,
  refusals: Int = 3,
  date: Text = "",
  pub readonly call: Int = 1,
  entries: List<Written> = [],
  had: Map<Text, Goods> = Map(),  // Each truck's load when the call began, in order of token.
  refusers: List<Text> = [],
  offers: List<Goods> = [],

  // These last all day.
  hauls: List<Haul> = [],
  offered: Map<Text, Goods> = Map(),
  noes: List<(Text, Goods)> = [],
  old_refusals: List<Haul> = [],
  counted: List<Text> = [],

  pub readonly report: Text = "",
}

// Each truck's spellings. It's a member under one of them at most.
const spellings: List<List<Text>> = [
  ["PB1", "PB01"],
  ["PB10", "PB0010"],
  ["PB11"],
  ["PB2"],
  ["HR1"],
  ["HR2"],
  ["DL1A7", "DL01A007"],
  ["DL1B7"],
]

const fleet: List<Text> = spellings.flat_map(numbers => numbers)
const load_names: List<Text> = ["L1", "L10", "L2", "A", "WHEAT"]

pub fn Union.new(seed: u64) -> Union { Union { rng: random.new(seed) } }

fn Union.one_in(edit self, n: Int) -> Bool { @rng.below(n) == 0 }

fn Union.write(edit self, group: Group, text: Str) { @entries.push(Written { group, text }) }

// Shuffles the groups together, and keeps the order within each, except among the answers,
// which are `declines` and `accepts`.
fn Union.arrange_entries(edit self) {
  var groups = @entries.map(entry => entry.group), left = replace(edit @entries, [])
  @rng.shuffle(edit groups)
  for group in groups {
    next = if group is :answers and @one_in(2) {
      left.find_last_where(entry => entry.group == group)
    } else {
      left.find_where(entry => entry.group == group)
    }

    @entries.push(left.remove(next else panic("each entry gave a group")))
  }
}

fn Union.sheet_of(self, entries: [Written]) -> Text {
  call = if @call == 1 { "" } else { " call {@call}" }
  "date {@date}{call}\n" + entries.map(entry => entry.text).join("\n")
}

pub fn Union.sheet(self) -> Text { @sheet_of(@entries.filter(entry => entry.complaint is none)) }

// Returns the call's sheet with its wrong entry left in, if it has one.
pub fn Union.wrong_sheet(self) -> (Text, Mistake)? {
  at = try @entries.find_where(entry => entry.complaint is not none)
  (@sheet_of(@entries), Mistake { line_number: at + 2, message: try @entries[at].complaint })
}

// Returns a number as the clerk might write it.
fn Union.spell(edit self, number: Str) -> Text {
  @pick([number, number.lower_ascii(), "{number[..2]}-{number[2..]}"])
}

fn Union.write_about(edit self, group: Group, verb: Str, number: Str, details: Str = "") {
  spelled = @spell(number)
  @write(group, "{verb} {spelled} {details}")
}

fn Union.pick(edit self, words: [Str]) -> Text { words[@rng.below(words.size)] }

// Each truck comes up twice, so that it can, say, depart and be canceled, or go on leave and be
// back.
fn Union.shuffled_fleet(edit self) -> List<Text> {
  var numbers = fleet + fleet
  @rng.shuffle(edit numbers)
  numbers
}

pub fn Union.by_token(self) -> List<Text> {
  @members.keys().sorted_by(number => @members[number].token)
}

fn Union.waiting(self) -> List<Text> {
  @by_token().filter(number => @members[number].doing is :waiting)
}

fn section(title: Str, rows: [Text]) -> Text {
  if rows.is_empty() { "" } else { "\n{title}\n{rows.join("\n")}\n" }
}

fn Union.give_new_token(edit self, number: Str) {
  @tokens_issued += 1
  @members[number] = Member {
    ..@members[number],
    token: @tokens_issued,
    doing: :waiting,
    short_trips: 0,
    refusals: 0,
  }
}

fn Union.is_counted(self, number: Str) -> Bool {
  @counted.any(other => @listed_as(other) == number)
}

fn Union.count_refusal(edit self, number: Str) -> Text {
  if @is_counted(number) { return "already counted today, keeps its place" }
  @counted.push(number)
  @members[number].refusals += 1
  count = "refusal {@members[number].refusals} of {@refusals}"
  if @members[number].refusals < @refusals { return "{count}, keeps its place" }
  @give_new_token(number)
  "{count}, goes to the back"
}

// Returns the spelling under which the truck is a member, if it is one.
fn Union.listed_as(self, number: Str) -> Text? {
  numbers = try spellings.first_where(each => each.has(number))
  numbers.first_where(spelling => @members.has(spelling))
}

// Returns why the entry doesn't fit what the truck is doing, or none if it does fit.
fn Union.complaint(self, verb: Str, number: Str) -> Text? {
  if verb == "join" {
    listed = try @listed_as(number)
    return "{number} is already on the list" + if listed == number { "" } else { " as {listed}" }
  }

  member = @members.get(number) else return "{number} isn't on the list"
  state = match member.doing {
    :waiting => "{number} is waiting"
    :allotted => "{number} is allotted {member.load.name}"
    :on_trip => "{number} is away with {member.load.name}"
    :on_leave => "{number} is on leave"
  }

  match (verb, member.doing) {
    ("departed" | "refused", :waiting | :on_trip | :on_leave) =>
      "{state}, so it has no allotment to take up or refuse"
    ("canceled", :waiting | :on_leave) => "{state}, so it has no job to cancel"
    ("back", :waiting) => "{state}, so it can't report back"
    ("back", :allotted) => "{state}, so enter its outcome: departed, canceled or refused"
    ("on-leave" | "declines" | "accepts", :allotted | :on_trip | :on_leave) =>
      "{state}, and isn't waiting"
    ("amend" | "remove", :allotted | :on_trip) => "{state}, and that job has to end first"
    else => none
  }
}

fn Union.has_slip(self) -> Bool { @entries.any(entry => entry.complaint is not none) }

fn Union.slip(edit self, group: Group, text: Str, complaint: Str) {
  if not @has_slip() { @entries.push(Written { group, text, complaint }) }
}

// Sometimes writes an entry that's wrong at this point, unless the sheet has one already.
fn Union.maybe_slip(edit self, group: Group, verb: Str, details: Str = "") {
  odds = if group is :answers { 5 } else { 150 }
  if not @one_in(odds) or @has_slip() { return }
  number = @rng.choice(fleet + ["UP9"]) else panic("there are trucks")
  complaint = @complaint(verb, number) else return
  is_refuser = @offers.any(goods => goods.name == details and @refusers_of(goods).has(number))
  if verb == "declines" and is_refuser { return }
  @entries.push(Written { group, text: "{verb} {number} {details}", complaint })
}

fn Union.change_a_rule(edit self) {
  match @rng.below(3) {
    0 => {
      @short_km = 99 + @rng.below(3)
      @write(:rules, "rule short-km {@short_km}")
    }
    1 => {
      @short_trips = @rng.below(4)
      @write(:rules, "rule short-trips {@short_trips}")
    }
    else => {
      @refusals = 1 + @rng.below(3)
      @write(:rules, "rule refusals {@refusals}")
    }
  }
}

fn Union.last_haul(self, number: Str) -> Int {
  @hauls.find_last_where(haul => haul.number == number) else panic("it has a load")
}

fn Union.call_off(edit self, number: Str) -> Haul {
  latest = @last_haul(number)
  @hauls[latest].is_called_off = true
  @hauls[latest]
}

fn Union.enter_outcomes(edit self, edit minutes: List<Text>) {
  for number in @shuffled_fleet() {
    for verb in ["departed", "canceled", "refused"] { @maybe_slip(:outcomes, verb) }
    doing = @members.get(number)?.doing else continue
    if doing is :allotted | :on_trip and @one_in(8) {
      @write_about(:outcomes, "canceled", number)
      _ = @call_off(number)
      @members[number].doing = :waiting
      minutes.push("{number} canceled by the shipper: returns to its place")
      order = @waiting()
      place = order.find(number) else panic("it's waiting")
      expect not order[..place].any(ahead => @members[number].was_behind.has(ahead))
    } else if doing is :allotted and @one_in(4) {
      @write_about(:outcomes, "refused", number)
      @members[number].doing = :waiting
      minutes.push("{number} refused its allotment: {@count_refusal(number)}")
      @refusers.push(number)
      @noes.push((number, @members[number].load))
      haul = @call_off(number)
      if haul.is_old { @old_refusals.push(haul) }
    } else if doing is :allotted and @one_in(2) {
      @write_about(:outcomes, "departed", number)
      @members[number].doing = :on_trip
      minutes.push("{number} departed with its load")
    }
  }
}

fn Union.describe(edit self, verb: Str, number: Str, was: Member) {
  owner = @pick(["", "Lata", "Gurdev Singh", "ਹਰਜੀਤ ਕੌਰ"])
  body = @pick(["open", "open", "container", "tanker"])
  tonnes = 9 + @rng.below(3)
  is_national = not @one_in(3)
  @members[number] = Member { ..was, owner, body, tonnes, is_national }
  @write_about(:notices, verb, number, "{body} {tonnes}t {permit_word(is_national)} {owner}")
}

fn permit_word(is_national: Bool) -> Str {
  if is_national { "national" } else { "state" }
}

// Returns what the report should say of the truck, if it gave any notice.
fn Union.enter_notice(edit self, number: Str) -> Text? {
  for verb in ["back", "on-leave", "remove"] { @maybe_slip(:notices, verb) }
  for verb in ["join", "amend"] { @maybe_slip(:notices, verb, "open 9t state") }
  member = @members.get(number) else {
    if @listed_as(number) is not none { return none }
    @describe("join", number, Member {})
    @give_new_token(number)
    return "joins at the back"
  }

  if member.doing is :on_trip | :on_leave and @one_in(3) {
    @write_about(:notices, "back", number)
    if member.doing is :on_trip { @hauls[@last_haul(number)].is_delivered = true }
    if member.doing is :on_trip and member.keeps_token {
      short_trips = member.short_trips + 1
      @members[number] = Member { ..member, doing: :waiting, short_trips, refusals: 0 }
      return "back from short trip {short_trips} of this turn: keeps its place"
    }

    @give_new_token(number)
    source = if member.doing is :on_leave { "leave" } else { "a trip that used its turn" }
    "back from {source}: goes to the back"
  } else if member.doing is :waiting and @one_in(15) {
    @write_about(:notices, "on-leave", number)
    @members[number].doing = :on_leave
    "goes on leave"
  } else if member.doing is :waiting | :on_leave and @one_in(15) {
    @describe("amend", number, member)
    "details amended"
  } else if member.doing is :waiting | :on_leave and @one_in(30) {
    @write_about(:notices, "remove", number)
    _ = @members.swap_remove(number)
    "removed from the list"
  } else {
    none
  }
}

fn Union.new_goods(edit self, name: Str) -> Goods {
  Goods {
    name,
    bodies: @pick(["open", "tanker", "open/container", "container/open", "tipper/tanker/open"]),
    tonnes: 8 + @rng.below(4),
    km: 99 + @rng.below(4),
    is_national: @one_in(2),
    town: @pick(["Khanna", "New Delhi"]),
  }
}

// Returns the load as it might be pasted, with characters in its town that nobody sees. A space in
// the middle of a word does make another town.
fn Union.pasted(edit self, goods: Goods) -> Goods {
  var town = ""
  for c in " {goods.town} ".chars {
    if @one_in(6) { town.add(@pick(unseen_marks)) }
    if @one_in(if c == ' ' { 2 } else { 30 }) { town.add(@pick(odd_spaces)) }
    if c != ' ' or not @one_in(4) { town.push_char(c) }
  }

  Goods { ..goods, town: town.trim() }
}

// Often returns a load that a truck had: as it was, written another way, or with one detail
// changed, which may be its name.
fn Union.make_up_goods(edit self, name: Str) -> Goods {
  if @offered.get(name) is some(goods) { return goods }
  if @one_in(3) and @rng.choice(@old_refusals) is some(haul) {
    return Goods { ..@pasted(haul.goods), name }
  }

  new = @new_goods(name)
  hauled = @hauls.map(haul => haul.goods)
  earlier = @rng.choice(hauled.filter(goods => goods.name == name)) else return new
  match @rng.below(14) {
    0 | 1 => earlier
    2 | 3 => earlier.plain()
    4 => Goods { ..earlier, bodies: new.bodies }
    5 => Goods { ..earlier, tonnes: new.tonnes }
    6 => Goods { ..earlier, km: new.km }
    7 => Goods { ..earlier, is_national: new.is_national }
    8 => Goods { ..earlier, town: new.town }
    9 => Goods { ..@rng.choice(hauled) else earlier, name }
    10 | 11 => @pasted(earlier)
    else => new
  }
}

fn Union.refusers_of(self, goods: Goods) -> List<Text> {
  @refusers.filter(number => @had[number].plain() == goods.plain())
}

// Returns the allotment that the load has had already, if any.
fn Union.haul_of(self, goods: Goods) -> Haul? {
  @hauls.first_where(haul => haul.goods.plain() == goods.plain() and not haul.is_called_off)
}

// While the truck has the load, another name is never the first or only thing suggested.
fn Haul.complaint(self) -> Text {
  advice = if @is_delivered {
    "A new load just like it needs another name"
  } else {
    "\"canceled {@number}\" or \"refused {@number}\" frees it, "
      + "and another name is only for a separate consignment"
  }

  "{@goods.name} has already been allotted to {@number}. {advice}"
}

fn Union.entry_for(self, goods: Goods) -> Text {
  if @offered.has(goods.name) { "again {goods.name.lower_ascii()}" } else { goods.entry() }
}

// Sometimes writes `load` for `again`, or the other way around.
fn Union.maybe_misname(edit self, goods: Goods) {
  if @call == 1 or not @one_in(20) { return }
  name = goods.name
  if @offered.has(name) {
    // He may mean an earlier day's load of that name.
    namesakes = @hauls.map(haul => haul.goods).filter(other => other.name == name)
    meant = @rng.choice(namesakes + [goods]) else goods
    complaint = if @haul_of(meant) is some(haul) and not haul.is_delivered {
      "{haul.complaint()}. {name} was offered earlier today, and \"again {name}\" calls that load"
    } else {
      "{name} was offered earlier today. "
        + "Write \"again {name}\" to call it again, or give a new load another name"
    }

    @slip(:loads, meant.entry(), complaint)
  } else {
    @slip(:loads, "again {name}", "no earlier call offered {name} today")
  }
}

// Withdraws whatever no the truck has given today to the load.
fn Union.accept(edit self, number: Str, goods: Goods) {
  @write_about(:answers, "accepts", number, goods.name.lower_ascii())
  @noes = @noes.filter(no => @listed_as(no.0) != number or no.1.plain() != goods.plain())
}

// Sometimes writes an `accepts` on a morning's sheet, or for a load that isn't called.
fn Union.maybe_misaccept(edit self) {
  if not @one_in(20) { return }
  number = @rng.choice(@waiting()) else return
  name = @rng.choice(load_names) else panic("there are names")
  if @call == 1 {
    @slip(:answers, "accepts {number} {name}", `"accepts" is only for a later call's sheet`)
  } else if not @offers.any(goods => goods.name == name) {
    @slip(:answers, "accepts {number} {name}", "there's no load {name} on this sheet")
  }
}

fn Union.decline(edit self, number: Str, goods: Goods) {
  @write_about(:answers, "declines", number, goods.name.lower_ascii())
  @noes.push((number, goods))
}

// Returns the waiting trucks for which a `declines` or an `accepts` is written.
fn Union.make_up_answers(edit self, goods: Goods) -> List<Text> {
  order = @waiting()
  var answered = List<Text>()
  for number in order {
    if @one_in(3) {
      @decline(number, goods)
      answered.push(number)
    }
  }

  // A truck that refused the load is unwilling, whether or not the clerk writes that down.
  for number in @refusers_of(goods) {
    if @one_in(3) { @write_about(:answers, "declines", number, goods.name) }
  }

  for number in order {
    if @call > 1 and @one_in(4) {
      @accept(number, goods)
      answered.push(number)
    }
  }

  answered
}

// Whatever it accepts, a truck doesn't get a load on the sheet that says it refused it.
fn Union.unwilling(self, goods: Goods) -> List<Text> {
  naysayers = @noes.filter(no => no.1.plain() == goods.plain()).map(no => no.0)
  (naysayers + @refusers_of(goods)).filter_map(number => @listed_as(number))
}

// Returns the waiting trucks that have to be asked about a load, since it may be an earlier day's
// that they've refused.
fn Union.to_ask(self, goods: Goods) -> List<Text> {
  if @call == 1 or @offered.has(goods.name) { return [] }
  alike = @old_refusals.filter(
    haul => haul.goods.name != goods.name
      and Goods { ..haul.goods, name: goods.name }.plain() == goods.plain()
  )
  @waiting().filter(
    number => alike.any(
      haul => @listed_as(haul.number) == number and @unwilling(haul.goods).has(number)
    )
  )
}

// Sometimes offers a refused load under a new name, and asks nobody.
fn Union.maybe_rename(edit self) {
  haul = @rng.choice(@old_refusals) else return
  goods = Goods { ..haul.goods, name: "NEW" }
  if @one_in(2) and @to_ask(goods) is [number, ..] {
    advice = "Write \"declines {number} NEW\" or \"accepts {number} NEW\""
    complaint = "NEW is just like an earlier day's load that {number} refused today. {advice}"
    @slip(:loads, goods.entry(), complaint)
  }
}

// Writes the answers to the call's loads, and leaves out none that the sheet needs.
fn Union.ask_drivers(edit self) {
  var answered = List<List<Text>>()
  for goods in copy @offers { answered.push(@make_up_answers(goods)) }
  for at, goods in copy @offers {
    for number in @to_ask(goods) {
      if answered[at].has(number) { continue }
      if @one_in(2) { @decline(number, goods) } else { @accept(number, goods) }
    }
  }
}

// Returns the load's row under "Allotments", and its section on the trucks that were passed over.
fn Union.offer_load(edit self, goods: Goods, edit decliners: List<Text>) -> (Text, Text) {
  Goods { name, bodies, tonnes, km, is_national, town } = goods
  @write(:loads, @entry_for(goods))
  @offered[name] = goods
  cargo = "{tonnes}t to {town}, {km}km"

  order = @waiting()
  unwilling = @unwilling(goods)
  var passed = List<Text>(), taker: Text = "no truck"
  for place, number in order {
    edit member = @members[number]
    if not bodies.split('/').has(member.body) {
      passed.push("{number} body is {member.body}, load needs {bodies.replace("/", " or ")}")
    } else if member.tonnes < tonnes {
      passed.push("{number} carries {member.tonnes}t, load is {tonnes}t")
    } else if is_national and not member.is_national {
      passed.push("{number} permit is state, load needs national")
    } else if unwilling.has(number) {
      passed.push("{number} declined the load")
      decliners.push(number)
    } else {
      member.doing = :allotted
      member.load = goods
      member.job = "of {@date} {cargo}"
      member.keeps_token = km <= @short_km and member.short_trips < @short_trips
      member.was_behind = order[place + 1..]
      taker = "{number} {member.owner}"
      @hauls.push(Haul { number, goods })
      break
    }
  }

  ("{name} {cargo} {taker}", section("Passed over for {name}", passed))
}

fn Union.heading(self) -> Text {
  call = if @call == 1 { "" } else { ", call {@call}" }
  "Turn list of {@date}{call}\n"
    + "Rules: short-km {@short_km}, short-trips {@short_trips}, refusals {@refusals}\n"
}

fn Member.counts(self) -> Text {
  [(@short_trips, "short trip"), (@refusals, "refusal")]
    .filter(((count, _)) => count > 0)
    .map(((count, noun)) => if count == 1 { "1 {noun}" } else { "{count} {noun}s" })
    .join(", ")
}

fn Union.standings(self) -> Text {
  var waiting = List<Text>(), allotted = List<Text>(), away = List<Text>()
  for number in @by_token() {
    member = @members[number]
    who = "{number} {member.owner}"
    vehicle = "{member.body} {member.tonnes}t {permit_word(member.is_national)}"
    effect = if member.keeps_token { "keeps its place" } else { "uses its turn" }
    match member.doing {
      :waiting => waiting.push("{waiting.size + 1} {who} {vehicle} {member.counts()}")
      :allotted => allotted.push("{who} {member.load.name} {member.job} {effect}")
      :on_trip => away.push("{who} {member.load.name} {member.job} {effect}")
      :on_leave => away.push("{who} on leave")
    }
  }

  (if waiting.is_empty() { "\nNo truck is waiting\n" } else { "" })
    + section("Waiting, in order", waiting)
    + section("Allotted", allotted)
    + section("Away", away)
}

pub fn Union.hold_morning(edit self, date: Str) {
  @date = date
  @call = 1
  @offered = Map()
  @noes = []
  @old_refusals = []
  @counted = []
  @hauls = @by_token()
    .filter(number => @members[number].doing is :allotted | :on_trip)
    .map(number => Haul { number, goods: @members[number].load, is_old: true })
  @hold_call()
}

pub fn Union.hold_later_call(edit self) {
  @call += 1
  @hold_call()
}

fn Union.hold_call(edit self) {
  @entries = []
  @refusers = []
  @offers = []
  @had = Map()
  for number in @by_token() {
    if @members[number].doing is :allotted | :on_trip { @had[number] = @members[number].load }
  }

  while @call == 1 and @one_in(4) { @change_a_rule() }

  var minutes = List<Text>()
  @enter_outcomes(edit minutes)
  for number in @shuffled_fleet() {
    if @enter_notice(number) is some(minute) { minutes.push("{number} {minute}") }
  }

  var calls = List<(Text, Text)>(), decliners = List<Text>(), penalties = List<Text>()
  count = @rng.below(load_names.size + 1)
  names = @rng.sample(load_names, count)
  var made_up = List<Goods>()
  for name in names { made_up.push(@make_up_goods(name)) }
  @offers = made_up.filter(goods => @haul_of(goods) is none)

  // An answer is judged before the first load is called.
  @maybe_misaccept()
  for goods in copy @offers {
    @maybe_slip(:answers, "declines", goods.name)
    if @call > 1 { @maybe_slip(:answers, "accepts", goods.name) }
  }

  @ask_drivers()
  @maybe_rename()
  for goods in made_up {
    @maybe_misname(goods)
    haul = @haul_of(goods) else {
      calls.push(@offer_load(goods, edit decliners))
      continue
    }

    @slip(:loads, @entry_for(goods), haul.complaint())
  }

  for number in @waiting() {
    if decliners.has(number) and not @is_counted(number) {
      penalties.push("{number} declined in its turn and took no load: {@count_refusal(number)}")
    }
  }

  @arrange_entries()
  @report = @heading()
    + section("Outcomes and reports", minutes)
    + section("Allotments", calls.map(call => call.0))
    + calls.map(call => call.1).join("")
    + section("Refusals counted", penalties)
    + @standings()
}

// Returns what `turns line` should print.
pub fn Union.line(self) -> Text { @heading() + @standings() }

// Goes back to an earlier call. The calls that it makes up from there are new ones.
pub fn Union.undo_to(edit self, earlier: Union) { self = Union { ..earlier, rng: @rng } }

// The model doesn't line up columns. report.tests checks those.
pub fn unaligned(text: Str) -> Text {
  text.lines().map(line => line.words().list().join(" ")).join("\n")
}
