// Parses the lines that clients send.
import time { Date }
import ./contest { Action, Topic }
import ./guesses { Estimate, Guess }
import ./refusal { Refusal }
import ./sheet { Line }
import ./snow { Depth, Millimetres, Reading }

const byte_order_mark = "\u{feff}"  // A spreadsheet's "CSV UTF-8" begins with this.

pub type Request =
  | login(token: Text)
  | watch
  | help
  | quit
  | load
  | end
  | apply
  | change(Action)
  | ask(Topic)
  | unknown  // a line that isn't a command

pub fn parse(line: [u8]) -> Request fails Refusal {
  claim never panics

  text = line.utf8() else return :unknown
  words = text.words().list()
  verb = words.first() else return :unknown
  match (verb.lower_ascii()[..], words[1..]) {
    ("login", [token]) => :login(token)
    ("watch", []) => :watch
    ("help", []) => :help
    ("quit", []) => :quit
    ("guess", [depth, date]) => {
      estimate = Estimate { depth: parse_depth(depth), date: parse_date(date) }
      :change(:submit_guess(Guess.new(estimate)))
    }
    ("mine", []) => :ask(:own_guess)
    ("status", []) => :ask(:status)
    ("readings", []) => :ask(:readings)
    ("results", []) => :ask(:results)
    ("deadline", [moment]) => :change(:set_deadline(time.parse(moment) else fail Refusal.bad_time))
    ("earliest", [date]) => :change(:set_earliest(parse_date(date)))
    ("add", [depth, date]) => {
      :change(:add_reading(Reading { depth: parse_depth(depth), date: parse_date(date) }))
    }
    ("retract", [date]) => :change(:retract_reading(parse_date(date)))
    ("load", []) => :load
    ("end", []) => :end
    ("apply", []) => :apply
    else => :unknown
  }
}

pub fn is_end(line: [u8]) -> Bool {
  claim never panics

  request = parse(line) catch _ { return false }
  request is :end
}

// A station's file needn't be UTF-8, as when its header has a degree sign.
pub fn parse_sheet_line(line: [u8]) -> Line {
  claim never panics

  var unmarked = line
  while unmarked.strip_prefix(byte_order_mark) is some(rest) { unmarked = rest }
  text = unmarked.trim().utf8_lossy()
  if text.is_empty() or text.starts_with("#") or text.starts_with("Date") { return :skipped }
  [date_field, depth_field] = text.split(',').list() else return :bad(:bad_row)
  date = parse_date(date_field.trim()) catch _ { return :bad(:bad_date) }
  if depth_field.is_empty() { return :row(date, none) }
  :row(date, parse_depth(depth_field.trim()) catch _ { return :bad(:bad_depth) })
}

fn parse_depth(word: Str) -> Depth fails Refusal {
  millimetres = Millimetres.read(word) else fail Refusal.bad_depth
  Depth.of(millimetres) else fail Refusal.bad_depth
}

fn parse_date(word: Str) -> Date fails Refusal { Date.parse(word) else fail Refusal.bad_date }
