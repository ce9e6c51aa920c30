// Opens seasons that were saved by earlier builds. In each, olga set a far deadline, bo and ann
// guessed, and the readings are 100 mm on 2026-11-01 and then 85 mm each day. The first three are
// from the first build, which had no earliest day and no operator's mark.
import codec
import server/scenarios { checkpoint, send_sigterm, start, write_file }
import ./helpers { restart, send, with_server }

with scenarios

// This is the snapshot that SIGTERM left after six low days.
const unconfirmed = """
  CgoKCgoKCgoKCgoKCgoKCgoKCgoKCgoKCgoKCgoKCgoKCgoKCgoKCgoKCgoKCjE4NDgyNDU4MDcgIzIgNDQ4CgoyNDcyNjYw
  MTE4IDAgU4TfH6Cnn7OB94E7n6cCKwifYBkWURnoAxkXURlSAxkYURlSAxkZURlSAxkaURlSAxkbURlSAxkcURlSA4KJS9ln
  HwCAX0BeJ4QDAIK5TgSyAmRCYm+CjiAi1oIrCJ9gGRZRGYQDAUNhbm6CjiAi1oIrCJ9gGRZRGegDAmjBONwfAIBfQF4nhAPC
  w12CKwifYBkWURnoA4IghHv9gisIn2AZFlEZ6AMAwsNdgisIn2AZF1EZUgOCIIR7/YIrCJ9gGRZRGegDAcLDXYIrCJ9gGRhR
  GVIDgiCEe/2CKwifYBkWURnoAwLCw12CKwifYBkZURlSA4IghHv9gisIn2AZFlEZ6AMDwsNdgisIn2AZGlEZUgOCIIR7/YIr
  CJ9gGRZRGegDBMLDXYIrCJ9gGRtRGVIDgiCEe/2CKwifYBkWURnoAwXCw12CKwifYBkcURlSA4IghHv9gisIn2AZFlEZ6AMG
  CgoyMTg0MjEzNDk2IDEgCg==
  """

// This is the one that it left after seven.
const confirmed = """
  CgoKCgoKCgoKCgoKCgoKCgoKCgoKCgoKCgoKCgoKCgoKCgoKCgoKCgoKCgoKCgoKNDM5Nzg5MDQgIzIgNDg1CgoyNDUxMjgz
  ODk2IDAgU4TfH6Cnn7OB94E7n6gCKwifYBkWURnoAxkXURlSAxkYURlSAxkZURlSAxkaURlSAxkbURlSAxkcURlSAxkdURlS
  A4KJS9lnHwCAX0BeJ4QDAIK5TgSyAmRCYm+CjiAi1oIrCJ9gGRZRGYQDAUNhbm6CjiAi1oIrCJ9gGRZRGegDAmnBONwfAIBf
  QF4nhAPCw12CKwifYBkWURnoA4IghHv9gisIn2AZFlEZ6AMAwsNdgisIn2AZF1EZUgOCIIR7/YIrCJ9gGRZRGegDAcLDXYIr
  CJ9gGRhRGVIDgiCEe/2CKwifYBkWURnoAwLCw12CKwifYBkZURlSA4IghHv9gisIn2AZFlEZ6AMDwsNdgisIn2AZGlEZUgOC
  IIR7/YIrCJ9gGRZRGegDBMLDXYIrCJ9gGRtRGVIDgiCEe/2CKwifYBkWURnoAwXCw12CKwifYBkcURlSA4IghHv9gisIn2AZ
  FlEZ6AMGwsNdgisIn2AZHVEZUgOCIIR7/YIrCJ9gGRZRGegDBwoKMjE4NDIxMzQ5NiAxIAo=
  """

// This is the log of commands that a kill left after six.
const killed = """
  CjIxODQyMTM0OTYgMSAKCjIwMTg1MTA4MTIgMTUgU4TfH6Cnn7OB94E7n2CCiUvZZ+AAgrlOBLIAYGAKCjIzMDQ3NTQ2MDQg
  NjAgVGJ1aWxksEM5u/BBf7MKCjE4MjAxMTM5MDMgNjAgQ4M6dJzpm+qC3zDmPURvbGdhwCkVHqU89eN4ZAbB48sfAIBfQF4n
  hAMKCjM0ODIxNTk2MjggMTQ3IEODOnSc6Zvqgt8w5j1CYm/Ame8e0kP143hkBsEYh4IrCJ9gGRZRGYQDCgozNTQ3ODI5ODgy
  IDIwNSBDgzp0nOmb6oLfMOY9Q2FubsCZ7x54SvXjeGQGwRiHgisIn2AZFlEZ6AMKCjM4MzgyNDYxMTUgMjY0IEODOnSc6Zvq
  gt8w5j1Eb2xnYcApFR4mUvXjeGQGwU7PgisIn2AZFlEZ6AMKCjM3OTA0OTgyMzYgMzI0IEODOnSc6Zvqgt8w5j1Eb2xnYcAp
  FR52V/XjeGQGwU7PgisIn2AZF1EZUgMKCjI5MTkyNjg3OTYgMzg0IEODOnSc6Zvqgt8w5j1Eb2xnYcApFR7cXPXjeGQGwU7P
  gisIn2AZGFEZUgMKCjMwNjg2ODAzMyA0NDQgQ4M6dJzpm+qC3zDmPURvbGdhwCkVHqBl9eN4ZAbBTs+CKwifYBkZURlSAwoK
  NDE5NjkyMTY3OCA1MDMgQ4M6dJzpm+qC3zDmPURvbGdhwCkVHl9r9eN4ZAbBTs+CKwifYBkaURlSAwoKMjQwMzIzNDg1NyA1
  NjMgQ4M6dJzpm+qC3zDmPURvbGdhwCkVHsNv9eN4ZAbBTs+CKwifYBkbURlSAwoKMTcxMzEzMDkxMCA2MjMgQ4M6dJzpm+qC
  3zDmPURvbGdhwCkVHmd09eN4ZAbBTs+CKwifYBkcURlSAwo=
  """

// The build before sheets left these two, on SIGTERM and on a kill. The earliest day is 2026-11-03,
// ann added the first reading, a typo was retracted, and the latest reading is for 2026-11-04.
const stopped_before_sheets = """
  CgoKCgoKCgoKCgoKCgoKCgoKCgoKCgoKCgoKCgoKCgoKCgoKCgoKCgoKCgoKCjI2NzY3NDA4OTYgIzIgNDA1CgozNTQ4MDg0
  MDcwIDAgU4XfHw4joKefs4H3gjuf4aGkAisIn2AZFlEZ6AMZF1EZUgMZGFEZUgMZGVEZUgMZGFFiRG9sZ2FDYW5ugolL2Wcf
  AIBfQF4nhAMAgrlOBLICZEJib4KOICLWgisIn2AZFlEZhAMBQ2FuboKOICLWgisIn2AZFlEZ6AMCaME43B8AgF9AXieEA8EV
  KRkYUcLDXYIrCJ9gGRZRGegDgiCEe/2CKwifYBkWURnoAwDCw12CKwifYBkXURk0IYIghHv9gisIn2AZF1EZNCEAwS+ygisI
  n2AZF1EZNCHCw12CKwifYBkXURlSA4IghHv9gisIn2AZFlEZ6AMAwsNdgisIn2AZGFEZUgOCIIR7/YIrCJ9gGRZRGegDAcLD
  XYIrCJ9gGRlRGVIDgiCEe/2CKwifYBkWURnoAwIKCjIxODQyMTM0OTYgMSAK
  """

const killed_before_sheets = """
  CjIxODQyMTM0OTYgMSAKCjMwMzQ0MjkyMyAxNSBThd8fDiOgp5+zgfeCO5/hoWDgYIKJS9ln4ACCuU4EsgBgYAoKODM5ODMz
  OTM1IDY1IFRidWlsZLbUxmF4YmH+CgoyODI2MzQ4MTk0IDY1IEODOnSc6Zvqgt8w5j1Eb2xnYcApFR447UK0eWQGwePLHwCA
  X0BeJ4QDCgo0NjIxNDY2NiAxNTEgQ4M6dJzpm+qC3zDmPURvbGdhwCkVHtXxQrR5ZAbBXdMZGFEKCjE5ODc1NzA1MjMgMjAx
  IEODOnSc6Zvqgt8w5j1CYm/Ame8em/VCtHlkBsEYh4IrCJ9gGRZRGYQDCgoxMzA4NzkwMjY3IDI1OSBDgzp0nOmb6oLfMOY9
  Q2FubsCZ7x5p+EK0eWQGwRiHgisIn2AZFlEZ6AMKCjQ0MDcyOTM0NCAzMTggQ4M6dJzpm+qC3zDmPUNhbm7AKRUeTRv6tHlk
  BsFOz4IrCJ9gGRZRGegDCgozNjE1NDY2Njg0IDM3NiBDgzp0nOmb6oLfMOY9RG9sZ2HAKRUeiiH6tHlkBsFOz4IrCJ9gGRdR
  GTQhCgo5MTcwMjIxMTQgNDM2IEODOnSc6Zvqgt8w5j1Eb2xnYcApFR4tJfq0eWQGwaL9GRdRCgo0MTEzMjg1MTcwIDQ4NyBD
  gzp0nOmb6oLfMOY9RG9sZ2HAKRUemCj6tHlkBsFOz4IrCJ9gGRdRGVIDCgozNjAyODk1NDA2IDU0NyBDgzp0nOmb6oLfMOY9
  RG9sZ2HAKRUe2iv6tHlkBsFOz4IrCJ9gGRhRGVIDCgo2OTY3Nzg0OCA2MDcgQ4M6dJzpm+qC3zDmPURvbGdhwCkVHm8u+rR5
  ZAbBTs+CKwifYBkZURlSAwo=
  """

// The build before the middle guess left these two, after a sheet of the peak and six low days.
const stopped_after_sheet = """
  CgoKCgoKCgoKCgoKCgoKCgoKCgoKCgoKCgoKCgoKCgoKCgoKCgoKCgoKCgoKCgo0MzQyNjYwNTcgIzIgMzE3CgoyMDk0MDc0
  NyAwIFOF3x8OI6Cnn7OB94I7n+GhpwIrCJ9gGRZRGegDGRdRGVIDGRhRGVIDGRlRGVIDGRpRGVIDGRtRGVIDGRxRGVID4GFE
  b2xnYYKJS9lnHwCAX0BeJ4QDAIK5TgSyAmRCYm+CjiAi1oIrCJ9gGRZRGYQDAUNhbm6CjiAi1oIrCJ9gGRZRGegDAmLBONwf
  AIBfQF4nhAPCzUenAysIp2Z7xxkWURnoA+AZF1EZUgPgGRhRGVID4BkZURlSA+AZGlEZUgPgGRtRGVID4BkcURlSA+CCIIR7
  /YIrCJ9gGRZRGegDBgoKMjE4NDIxMzQ5NiAxIAo=
  """

const killed_after_sheet = """
  CjIxODQyMTM0OTYgMSAKCjMwMzQ0MjkyMyAxNSBThd8fDiOgp5+zgfeCO5/hoWDgYIKJS9ln4ACCuU4EsgBgYAoKMTYyNTgx
  NTg2IDY1IFRidWlsZEF0GGVperkQCgoyOTIzODQ1MDcxIDY1IEODOnSc6Zvqgt8w5j1Eb2xnYcApFR6LD0cUemQGwePLHwCA
  X0BeJ4QDCgoxODg4NTg4MzQ0IDE1MSBDgzp0nOmb6oLfMOY9QmJvwJnvHoMRRxR6ZAbBGIeCKwifYBkWURmEAwoKMjE4Mjgy
  NTY1IDIwOSBDgzp0nOmb6oLfMOY9Q2FubsCZ7x6zEkcUemQGwRiHgisIn2AZFlEZ6AMKCjQwNTA0NTAzMzUgMjY3IEODOnSc
  6Zvqgt8w5j1Eb2xnYcApFR7jE0cUemQGwX62gt8fr5mCO5/hoWDgbhkWURnoAxkXURlSAxkYURlSAxkZURlSAxkaURlSAxkb
  URlSAxkcURlSAwo=
  """

// The build before `too_old` left these two. The earliest day is 2026-11-02, and the same sheet
// also added 50 mm for 2025-03-28.
const stopped_after_old_row = """
  CgoKCgoKCgoKCgoKCgoKCgoKCgoKCgoKCgoKCgoKCgoKCgoKCgoKCgoKCgoKCjI0MTU5Njg5MDUgIzIgMzQwCgoxMTcwNjQ5
  NzEwIDAgU4XfHw4joKefs4H3gjuf4aGoAisIn2AZz04Z9AEZFlEZ6AMZF1EZUgMZGFEZUgMZGVEZUgMZGlEZUgMZG1EZUgMZ
  HFEZUgMZF1FhRG9sZ2GCiUvZZx8AgF9AXieEAwCCuU4EsgJkQmJvgo4gItaCKwifYBkWURmEAwFDYW5ugo4gItaCKwifYBkW
  URnoAwJjwTjcHwCAX0BeJ4QDwRUpGRdRws1HqAMrCKdme8cZz04Z9AHgGRZRGegD4BkXURlSA+AZGFEZUgPgGRlRGVID4Bka
  URlSA+AZG1EZUgPgGRxRGVID4IIghHv9gisIn2AZFlEZ6AMGCgoyMTg0MjEzNDk2IDEgCg==
  """

const killed_after_old_row = """
  CjIxODQyMTM0OTYgMSAKCjMwMzQ0MjkyMyAxNSBThd8fDiOgp5+zgfeCO5/hoWDgYIKJS9ln4ACCuU4EsgBgYAoKMTczMzQ1
  Mjc2OCA2NSBUYnVpbGR1nTGTuTbBlwoKMzY3Nzg2NzA5MyA2NSBDgzp0nOmb6oLfMOY9RG9sZ2HAKRUe2+wJtXtkBsHjyx8A
  gF9AXieEAwoKMzczMzA0NTMzIDE1MiBDgzp0nOmb6oLfMOY9RG9sZ2HAKRUeIvAJtXtkBsFd0xkXUQoKNjMwMTk1ODg2IDIw
  MyBDgzp0nOmb6oLfMOY9QmJvwJnvHnb0CbV7ZAbBGIeCKwifYBkWURmEAwoKMzQ1MzkyNzA5MiAyNjAgQ4M6dJzpm+qC3zDm
  PUNhbm7Ame8egvkJtXtkBsEYh4IrCJ9gGRZRGegDCgo0MDU4NTE2NTMgMzE5IEODOnSc6Zvqgt8w5j1Eb2xnYcApFR7X/gm1
  e2QGwX62gt8fr5mCO5/hoWAZF1FwGc9OGfQBGRZRGegDGRdRGVIDGRhRGVIDGRlRGVIDGRpRGVIDGRtRGVIDGRxRGVIDCg==
  """

// Stops the server, and replaces its season. The folder has two files, and one is blank.
fn put_in_place(file_number: Int, base64: Str) {
  send_sigterm()
  contents = codec.from_base64(base64.replace("\n", "")) else panic("that's base64")
  write_file("data/state_machine.{file_number}", contents)
  write_file("data/state_machine.{1 - file_number}", "\n{"-".repeat(62)}\n")
}

fn expect_results() {
  expect send("cy", "results") == """
      1. ann guessed 100.0 mm on 2026-11-01, off by 0.0 mm and 0 days
      2. bo guessed 90.0 mm on 2026-11-01, off by 10.0 mm and 0 days
    ok 2 guesses, ranked against the peak of 100.0 mm on 2026-11-01
    """
}

fn play_last_day() {
  expect send("cy", "status") == """
      entries close at 9999-01-01T00:00:00Z
      the latest reading is 85.0 mm on 2026-11-07
    ok the high is 100.0 mm on 2026-11-01, with 6 of 7 low days
    """
  expect send("olga", "add 85 2026-11-08").ends_with("confirmed at 100.0 mm on 2026-11-01")
  expect_results()
}

test "an old season carries on from where it was" {
  with_server(() => {
    put_in_place(1, unconfirmed)
    restart()
    play_last_day()
  })
}

test "an old season can be given an earliest day" {
  with_server(() => {
    put_in_place(1, unconfirmed)
    restart()
    expect send("olga", "earliest 2026-11-08").starts_with("ok")
    expect send("olga", "add 85 2026-11-08").ends_with("with 1 of 7 low days")
  })
}

test "an old season that was confirmed stays confirmed" {
  with_server(() => {
    put_in_place(1, confirmed)
    restart()
    expect send("olga", "retract 2026-11-08").starts_with("error finished:")
    expect send("olga", "earliest 2026-12-01").starts_with("error finished:")
    expect_results()
  })
}

test "an old season that was killed opens once its commands may be run by another build" {
  with_server(() => {
    put_in_place(0, killed)
    since = checkpoint()
    start([])
    expect since.exit_codes() == [2]
    start(["DATA_NEW_RULES=1"])
    restart()
    play_last_day()
  })
}

test "a season from before sheets keeps its readings, guesses, earliest day and marks" {
  with_server(() => {
    if each(false, true) {
      put_in_place(0, killed_before_sheets)
      start(["DATA_NEW_RULES=1"])
    } else {
      put_in_place(1, stopped_before_sheets)
    }

    restart()
    expect send("cy", "status") == """
        entries close at 9999-01-01T00:00:00Z
        low days count from 2026-11-03
        the latest reading is 85.0 mm on 2026-11-04
      ok the high is 100.0 mm on 2026-11-01, with 2 of 7 low days
      """
    for day in 5..=8 {
      expect send("olga", "add 85 2026-11-0{day}").starts_with("ok")
    }

    last_day = each("add 85 2026-11-09", "load\n2026-11-09,85\nend\napply")
    expect send("olga", last_day).ends_with("confirmed at 100.0 mm on 2026-11-01")
    expect send("cy", "results") == """
        1. ann guessed 100.0 mm on 2026-11-01, off by 0.0 mm and 0 days (acted as operator)
        2. bo guessed 90.0 mm on 2026-11-01, off by 10.0 mm and 0 days
      ok 2 guesses, ranked against the peak of 100.0 mm on 2026-11-01
      """
  })
}

test "a season from before the middle guess gets one when its peak is confirmed" {
  with_server(() => {
    if each(false, true) {
      put_in_place(0, killed_after_sheet)
      start(["DATA_NEW_RULES=1"])
    } else {
      put_in_place(1, stopped_after_sheet)
    }

    restart()
    play_last_day()
    expect send("cy", "status")
      .contains("\n  the club's middle guess is 95.0 mm on 2026-11-01, from 2 guesses\n")
  })
}

test "a season keeps a sheet that would now be too old" {
  with_server(() => {
    if each(false, true) {
      put_in_place(0, killed_after_old_row)
      start(["DATA_NEW_RULES=1"])
    } else {
      put_in_place(1, stopped_after_old_row)
    }

    restart()
    readings = send("cy", "readings")
    expect readings.starts_with("  50.0 mm on 2025-03-28\n") and readings.ends_with("ok 8 readings")
    expect send("olga", "load\n2025-03-28,60\n2026-11-08,85\nend\napply")
      .ends_with("ok revised 2 days; the peak is confirmed at 100.0 mm on 2026-11-01")
    expect_results()
  })
}
