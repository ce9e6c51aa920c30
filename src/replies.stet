// Words what clients are sent. A reply ends with a line that begins with "ok" or "error", and any
// lines before that are indented.
import ./contest { Answer }
import ./refusal { Refusal }
import ./roster { Member }
import ./snow { Reading }

pub const greeting = "Guess the peak snowpack! Begin with: login TOKEN\n"

pub const help = """
    login TOKEN       sign in with the token that the club gave you
    readings          list the season's readings
    quit              hang up
    add DEPTH DATE    operator: add a day's reading
  ok depths are in mm, like 812.3, and dates are like 2027-03-28

  """

pub fn welcome(member: Member) -> Text {
  "ok signed in as {member.name} ({member.role.name}), and `help` lists the commands\n"
}

pub fn to_refusal(refusal: Refusal) -> Text { "error {refusal.name}: {refusal.explanation}\n" }

pub fn to_answer(answer: Answer) -> Text {
  match answer {
    :added(reading) => "ok added {describe(reading)}\n"
    :readings(readings) => {
      listing(readings.map(describe), readings.size.with_noun("reading", "readings"))
    }
  }
}

fn describe(reading: Reading) -> Text { "{reading.depth} mm on {reading.date}" }

fn listing(lines: [Text], summary: Str) -> Text {
  lines.map(line => "  {line}\n").join("") + "ok {summary}\n"
}
