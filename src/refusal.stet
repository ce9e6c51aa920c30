// Why a request is refused. Whatever refuses one, be it a command, a query or the parser, fails
// with one of these. A client is sent its code and its explanation, which are fixed text, and no
// case holds anything that could quote a guess or a token.
import time { Date }

// What's wrong with a line of a sheet.
pub type Fault = bad_row | bad_date | bad_depth | future | repeated
pub data BadLine { number: Int, fault: Fault }

pub table Refusal             | explanation: Str | code: Str = name {
  unknown                     | "that isn't a command, and `help` lists them"
  signed_out                  | "begin with: login TOKEN"
  bad_token                   | "that token isn't on the club's list"
  not_operator                | "only the operator may do that"
  not_player                  | "the operator, who enters the readings, may not guess"
  bad_depth                   | "a depth is millimetres from 0 to 99999.9, with at most one decimal place"
  bad_date                    | "a date is written like 2027-03-28"
  bad_time                    | "a time is written like 2027-02-01T00:00:00-07:00"
  past                        | "a deadline has to be in the future"
  not_open                    | "the operator hasn't set the entry deadline yet"
  closed                      | "the entry deadline has passed"
  out_of_order                | "a reading has to be for a later day than the last one"
  not_latest                  | "only the latest reading can be retracted"
  too_soon                    | "that day has to be later than the latest reading"
  future                      | "that day hasn't begun yet"
  season_full                 | "the season has no room for more readings"
  bad_sheet(List<BadLine>)    | "mend those lines, and send the sheet again"
  too_old                     | "a new day can't be over 180 days before the earliest day, so send only this season's rows"
  overrun(confirmed_on: Date) | "a later day has a reading, and none can follow the one that confirms the peak"
  no_sheet                    | "this connection has no preview with changes, so begin with: load"
  stale                       | "the readings or the earliest day have changed, so send the sheet again"
  unconfirmed                 | "the guesses stay hidden until the peak is confirmed"
  finished                    | "the peak is confirmed, so the contest is over"
  unavailable                 | "nothing was done, so try again later"
  unsure                      | "that may or may not have been saved, so check it later"
}
