// Signing in, and what follows from a change to the club's list.
import server/scenarios { start, write_bytes }
import ./helpers {
  add_peak_and_melt, connect, list_members, log_in, members, open_entries, receive, send,
  set_far_deadline, with_server,
}

with scenarios

test "a stranger is refused once, and the lines after that aren't run" {
  with_server(() => {
    (line, reason) = each(
      ("hello", "unknown"),
      ("readings", "signed_out"),
      ("watch", "signed_out"),
      ("add 410 2027-02-01", "signed_out"),
      ("guess 1.23 2026-03-01", "bad_depth"),
      ("load", "signed_out"),
      ("apply", "signed_out"),
      ("end", "unknown"),
      ("login token-that-is-for-nobody", "bad_token"),
    )
    connect("stranger")
    reply = write_bytes("stranger", "{line}\nlogin token-that-is-for-ann\n", 1s)
    expect reply.bytes().starts_with("error {reason}:")
    expect not reply.contains("signed in")
    expect reply.is_closed()
  })
}

test "a line that can't be read is refused for that, whoever sends it" {
  with_server(() => {
    set_far_deadline()
    expect send("ann", "add 1.23 2026-03-01").starts_with("error bad_depth:")
    expect send("ann", "add 1.2 2026-03-01").starts_with("error not_operator:")
  })
}

test "a watcher who signs in as someone else is that member, and hears the news once" {
  with_server(() => {
    set_far_deadline()
    expect send("ann", "guess 800 2027-03-01").starts_with("ok")
    expect send("ann", "watch").starts_with("ok")
    expect send("ann", "login token-that-is-for-bo").starts_with("ok signed in as bo ")
    expect send("ann", "mine") == "ok you haven't guessed"
    expect send("olga", "add 5 2026-03-01").starts_with("ok")
    expect receive("ann")
      == "news added 5.0 mm on 2026-03-01; the high is 5.0 mm on 2026-03-01, with 0 of 7 low days"
  })
}

test "a change to the club's list applies to connections that are already open" {
  with_server(() => {
    list_members("olga 0 token-that-is-for-olga\ned 0 token-that-is-for-ed\n")
    log_in("ed", "ed")
    expect send("olga", "add 410 2027-02-01").starts_with("error not_operator:")
    reply = write_bytes("ann", "readings\n", 1s)
    expect reply.bytes().starts_with("error bad_token:")
    expect reply.is_closed()
  })
}

test "a guess survives a new token, and the old token can't reach it" {
  with_server(() => {
    open_entries()
    expect send("ann", "guess 700 2027-04-01").starts_with("ok")
    list_members(members.replace("token-that-is-for-ann", "the-token-that-ann-has-now"))
    expect send("ann", each("mine", "guess 1 2027-04-01")).starts_with("error bad_token:")

    connect("ann's phone")
    expect send("ann's phone", "login the-token-that-ann-has-now").starts_with("ok")
    expect send("ann's phone", "mine") == "ok your guess is 700.0 mm on 2027-04-01"

    // It's still her one guess, so another takes its place.
    expect send("ann's phone", "guess 790 2027-02-10").starts_with("ok")
    add_peak_and_melt(7)
    expect send("bo", "results") == """
        1. ann guessed 790.0 mm on 2027-02-10, off by 10.0 mm and 0 days
      ok 1 guess, ranked against the peak of 800.0 mm on 2027-02-10
      """
  })
}

test "a guess doesn't follow its token to another name, even one that's only spelled differently" {
  with_server(() => {
    open_entries()
    expect send("ann", "guess 700 2027-04-01").starts_with("ok")
    list_members(members.replace("ann 0", "{each("ed", "Ann")} 0"))
    expect send("ann", "mine") == "ok you haven't guessed"
    list_members(members)
    expect send("ann", "mine") == "ok your guess is 700.0 mm on 2027-04-01"
  })
}

test "a guess is still ranked once its name is off the club's list" {
  with_server(() => {
    open_entries()
    expect send("ann", "guess 790 2027-02-10").starts_with("ok")
    expect send("bo", "guess 700 2027-02-10").starts_with("ok")
    list_members(members.replace("ann 0 token-that-is-for-ann\n", ""))
    expect send("ann", "mine").starts_with("error bad_token:")
    if each(false, true) {
      start([])
      for name in ["olga", "bo"] {
        scenarios.close(name)
        log_in(name, name)
      }
    }

    add_peak_and_melt(7)
    expect send("bo", "results") == """
        1. ann guessed 790.0 mm on 2027-02-10, off by 10.0 mm and 0 days
        2. bo guessed 700.0 mm on 2027-02-10, off by 100.0 mm and 0 days
      ok 2 guesses, ranked against the peak of 800.0 mm on 2027-02-10
      """
  })
}

test "a name with both roles is an operator's, by either token and in either order" {
  with_server(() => {
    open_entries()
    (first, second) = each((0, 1), (1, 0))
    list_members("ed {first} the-first-token-for-ed\ned {second} the-second-token-for-ed\n")
    connect("ed")
    expect send("ed", "login the-{each("first", "second")}-token-for-ed")
      .starts_with("ok signed in as ed (operator)")
    expect send("ed", "guess 700 2027-04-01").starts_with("error not_player:")
    expect send("ed", "add 410 2027-02-01").starts_with("ok")
  })
}

test "no role but 1 makes an operator" {
  with_server(() => {
    list_members(members.replace("ann 0", "ann {each(2, 3)}"))
    expect send("ann", "add 410 2027-02-01").starts_with("error not_operator:")
  })
}
