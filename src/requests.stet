// Parses the lines that clients send.
import time { Date }
import ./contest { Action, Topic }
import ./guesses { Estimate, Guess }
import ./refusal { Refusal }
import ./snow { Depth, Millimetres, Reading }

pub type Request = login(token: Text) | watch | help | quit | change(Action) | ask(Topic)

pub fn parse(line: [u8]) -> Request fails Refusal {
  claim never panics

  text = line.utf8() else fail Refusal.unknown
  words = text.words().list()
  verb = words.first() else fail Refusal.unknown
  match (verb.lower_ascii()[..], words[1..]) {
    ("login", [token]) => :login(token)
    ("watch", []) => :watch
    ("help", []) => :help
    ("quit", []) => :quit
    ("guess", [depth, date]) => {
      estimate = Estimate { depth: parse_depth(depth), date: parse_date(date) }
      :change(:submit_guess(Guess.new(estimate)))
    }
    ("mine", []) => :ask(:own_guess)
    ("status", []) => :ask(:status)
    ("readings", []) => :ask(:readings)
    ("results", []) => :ask(:results)
    ("deadline", [moment]) => :change(:set_deadline(time.parse(moment) else fail Refusal.bad_time))
    ("earliest", [date]) => :change(:set_earliest(parse_date(date)))
    ("add", [depth, date]) => {
      :change(:add_reading(Reading { depth: parse_depth(depth), date: parse_date(date) }))
    }
    ("retract", [date]) => :change(:retract_reading(parse_date(date)))
    else => fail Refusal.unknown
  }
}

fn parse_depth(word: Str) -> Depth fails Refusal {
  millimetres = Millimetres.read(word) else fail Refusal.bad_depth
  Depth.of(millimetres) else fail Refusal.bad_depth
}

fn parse_date(word: Str) -> Date fails Refusal { Date.parse(word) else fail Refusal.bad_date }
