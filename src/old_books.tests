// Books in the formats that earlier versions saved, apart from the indentation. Each version is
// named by its last commit. Nothing here uses the program's own encoder, so these stay as they were
// saved.

const truck = `{"number":"NUMBER","owner":"OWNER","vehicle":{"body":"open","capacity":CAPACITY,`
  + `"permit":"national"},"status":STATUS,"short_trips":0,"refusals":0}`

const job = `{"STAGE":{"load":{"name":"NAME","bodies":["open"],"weight":9.000,"km":300,`
  + `"permit":"state","destination":"Delhi"},"date":"DATE","keeps_place":false}}`

pub fn old_truck(
  number: Str,
  status: Str = `"waiting"`,
  owner: Str = "",
  capacity: Str = "16.000",
) -> Text {
  truck
    .replace("NUMBER", number)
    .replace("STATUS", status)
    .replace("OWNER", owner)
    .replace("CAPACITY", capacity)
}

pub fn old_job(stage: Str, name: Str, date: Str = "2027-01-09") -> Text {
  job.replace("STAGE", stage).replace("NAME", name).replace("DATE", date)
}

// Version f563d8e had no later calls, and let a truck join under a second spelling.

const first_morning = `{"register":{"date":"2027-01-08",RULES,"line":{"trucks":[TRUCKS]}},`
  + `"last":{"before":{RULES,"line":{"trucks":[]}},"sheet":"date 2027-01-08\nJOINS"}}`

// Returns a book whose only sheet joined these trucks, each a number and an owner.
fn book_of_joins(members: [(Str, Str)]) -> Text {
  trucks = members.map(((number, owner)) => old_truck(number, owner: owner, capacity: "16.0"))
  joins = members.map(((number, owner)) => "join {number} open 16t national {owner}" + `\n`)
  first_morning
    .replace("RULES", `"rules":{"short_km":100,"short_trips":2,"refusals":3}`)
    .replace("TRUCKS", trucks.join(","))
    .replace("JOINS", joins.join(""))
}

pub const book_with_double = book_of_joins([
  ("PB08AB0123", "Gurdev Singh"),
  ("PB11AB1003", "Mohan Lal"),
  ("PB8AB123", "Gurdev Singh"),
])

pub const book_with_double_first = book_of_joins([
  ("PB08AB0123", "Gurdev Singh"),
  ("PB8AB123", "Gurdev Singh"),
  ("PB11AB1002", "Harjit Kaur"),
])

// The next sheet for that book.
pub const both_decline = """
  date 2027-01-09
  load L1 open 12t 310km national to Delhi
  declines PB8AB123 L1
  declines PB08AB0123 L1
  """

// Version 507d878 was the last that had no later calls.

pub const book_of_one_call = [
  `{"register":{"date":"2027-01-09","rules":{"short_km":100,"short_trips":2,"refusals":3},`,
  `"line":{"trucks":[`,
  `{"number":"PB11AB1001","owner":"Gurdev Singh",`,
  `"vehicle":{"body":"open","capacity":16.000,"permit":"national"},`,
  `"status":"waiting","short_trips":0,"refusals":1},`,
  `{"number":"PB11AB1002","owner":"Harjit Kaur",`,
  `"vehicle":{"body":"open","capacity":16.000,"permit":"national"},`,
  `"status":{"allotted":{"load":{"name":"L1",`,
  `"bodies":["open"],"weight":12.000,"km":310,"permit":"national",`,
  `"destination":"Delhi"},"date":"2027-01-09","keeps_place":false}},"short_trips":0,"refusals":0},`,
  `{"number":"PB11AB1003","owner":"Imran Khan",`,
  `"vehicle":{"body":"open","capacity":16.000,"permit":"national"},`,
  `"status":{"allotted":{"load":{"name":"L2",`,
  `"bodies":["open"],"weight":15.000,"km":980,"permit":"national",`,
  `"destination":"Indore"},"date":"2027-01-09","keeps_place":false}},"short_trips":0,"refusals":0},`,
  `{"number":"PB11AB1004","owner":"Mohan Lal",`,
  `"vehicle":{"body":"open","capacity":9.000,"permit":"state"},`,
  `"status":{"allotted":{"load":{"name":"L3",`,
  `"bodies":["open"],"weight":8.000,"km":40,"permit":"state",`,
  `"destination":"Khanna"},"date":"2027-01-09","keeps_place":true}},"short_trips":0,"refusals":0},`,
  `{"number":"PB11AB1005","owner":"Ravi Yadav",`,
  `"vehicle":{"body":"open","capacity":18.000,"permit":"national"},`,
  `"status":"waiting","short_trips":0,"refusals":0},`,
  `{"number":"PB11AB1006","owner":"Sunita Rani",`,
  `"vehicle":{"body":"open","capacity":16.000,"permit":"national"},`,
  `"status":"waiting","short_trips":0,"refusals":0}]}},`,
  `"last":{"before":{"rules":{"short_km":100,"short_trips":2,"refusals":3},"line":{"trucks":[]}},`,
  `"sheet":"date 2027-01-09\n`,
  `join PB11AB1001 open 16t national Gurdev Singh\n`,
  `join PB11AB1002 open 16t national Harjit Kaur\n`,
  `join PB11AB1003 open 16t national Imran Khan\n`,
  `join PB11AB1004 open 9t state Mohan Lal\n`,
  `join PB11AB1005 open 18t national Ravi Yadav\n`,
  `join PB11AB1006 open 16t national Sunita Rani\n`,
  `load L1 open 12t 310km national to Delhi\n`,
  `load L2 open 15t 980km national to Indore\n`,
  `load L3 open 8t 40km state to Khanna\n`,
  `load L4 tanker 18t 200km state to Bathinda\n`,
  `declines PB11AB1001 L1 L2 L3\n`,
  `declines PB11AB1005 L1\n"}}`,
].join("")

// Version 77ff96b had later calls, didn't mark its days `counts_spellings_once`, and counted a
// morning's refusal against each spelling of a truck.

const day = `{"register":{"date":"2027-01-09","call_number":CALL,RULES,"line":{"trucks":[TRUCKS]}},`
  + `"last":{"before":{"date":"2027-01-08","call_number":1,RULES,"line":{"trucks":[BEFORE]}},`
  + `"sheet":"date 2027-01-09\nload L1 open 9t 300km state to Delhi\n`
  + `declines PB08A1 L1\ndeclines PB8A1 L1\n","later_sheets":[SHEETS]}}`

// Returns a book whose day began with PB08A1 and PB8A1 both listed, and whose morning counted both.
fn old_day(last_call: Int, trucks: [Text], later_sheets: Str) -> Text {
  before = ["PB08A1", "PB8A1", "PB2", "PB3"].map(number => old_truck(number))
  day
    .replace("CALL", "{last_call}")
    .replace("RULES", `"rules":{"short_km":100,"short_trips":2,"refusals":1}`)
    .replace("TRUCKS", trucks.join(","))
    .replace("BEFORE", before.join(","))
    .replace("SHEETS", later_sheets)
}

// Call 2 gave L2 to PB3. This version would give it to PB8A1, and yet end the day with this line.
pub const day_that_ends_the_same = old_day(
  3,
  [old_truck("PB2", old_job("allotted", "L1")), old_truck("PB08A1"), old_truck("PB3")],
  `"date 2027-01-09 call 2\nload L2 open 9t 300km state to Delhi\n`
    + `load L3 open 9t 300km state to Delhi\nload L4 open 9t 300km state to Delhi\n",`
    + `"date 2027-01-09 call 3\nrefused PB3\ncanceled PB08A1\ncanceled PB8A1\nremove PB8A1\n"`,
)

// This version would give L2 to PB8A1, so PB3 couldn't depart at call 3.
pub const day_of_four_calls = old_day(
  4,
  [
    old_truck("PB2", old_job("allotted", "L1")),
    old_truck("PB3", old_job("on_trip", "L2")),
    old_truck("PB08A1", old_job("allotted", "L3")),
    old_truck("PB8A1"),
  ],
  `"date 2027-01-09 call 2\nload L2 open 9t 300km state to Delhi\n",`
    + `"date 2027-01-09 call 3\ndeparted PB3\n",`
    + `"date 2027-01-09 call 4\nload L3 open 9t 300km state to Delhi\n"`,
)
