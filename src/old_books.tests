// Pieces of JSON for books that this version couldn't have made.

const truck = `{"number":"NUMBER","owner":"","vehicle":{"body":"open","capacity":16.000,`
  + `"permit":"national"},"status":STATUS,"short_trips":0,"refusals":0}`

const job = `{"STAGE":{"load":{"name":"NAME","bodies":["open"],"weight":9.000,"km":300,`
  + `"permit":"state","destination":"Delhi"},"date":"DATE","keeps_place":false}}`

pub fn old_truck(number: Str, status: Str = `"waiting"`) -> Text {
  truck.replace("NUMBER", number).replace("STATUS", status)
}

pub fn old_job(stage: Str, name: Str, date: Str = "2027-01-09") -> Text {
  job.replace("STAGE", stage).replace("NAME", name).replace("DATE", date)
}

const day = `{"register":{"date":"2027-01-09","call_number":CALL,RULES,"line":{"trucks":[TRUCKS]}},`
  + `"last":{"before":{"date":"2027-01-08","call_number":1,RULES,"line":{"trucks":[BEFORE]}},`
  + `"sheet":"date 2027-01-09\nload L1 open 9t 300km state to Delhi\n`
  + `declines PB08A1 L1\ndeclines PB8A1 L1\n","later_sheets":[SHEETS]}}`

// Returns a book whose day began with PB08A1 and PB8A1 both listed, and whose morning counted both.
pub fn old_day(last_call: Int, trucks: [Text], later_sheets: Str) -> Text {
  before = ["PB08A1", "PB8A1", "PB2", "PB3"].map(number => old_truck(number))
  day
    .replace("CALL", "{last_call}")
    .replace("RULES", `"rules":{"short_km":100,"short_trips":2,"refusals":1}`)
    .replace("TRUCKS", trucks.join(","))
    .replace("BEFORE", before.join(","))
    .replace("SHEETS", later_sheets)
}
