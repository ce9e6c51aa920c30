// Words what clients are sent. A reply ends with a line that begins with "ok" or "error", and any
// lines before that are indented.
import ./contest { Answer }
import ./refusal { Refusal }
import ./snow { Reading }

pub fn to_refusal(refusal: Refusal) -> Text { "error {refusal.name}: {refusal.explanation}\n" }

pub fn to_answer(answer: Answer) -> Text {
  match answer {
    :added(reading) => "ok added {describe(reading)}\n"
    :readings(readings) => {
      listing(readings.map(describe), readings.size.with_noun("reading", "readings"))
    }
  }
}

fn describe(reading: Reading) -> Text { "{reading.depth} mm on {reading.date}" }

fn listing(lines: [Text], summary: Str) -> Text {
  lines.map(line => "  {line}\n").join("") + "ok {summary}\n"
}
