// The seasons that earlier builds saved, oldest first, for old_seasons.tests. A build is named for
// what it brought in. In each season, olga set a far deadline, bo and ann guessed, and the readings
// are 100 mm on 2026-11-01 and then 85 mm each day.

// SIGTERM leaves a snapshot, and a kill leaves a log of commands. Each is a file, in base64.
pub data SavedSeason { stopped: Text, killed: Text }

// The first build had no earliest day and no operator's mark. There have been six low days.
pub const saved_by_first_build = SavedSeason {
  stopped: """
    CgoKCgoKCgoKCgoKCgoKCgoKCgoKCgoKCgoKCgoKCgoKCgoKCgoKCgoKCgoKCjE4NDgyNDU4MDcgIzIgNDQ4CgoyNDcyNjYw
    MTE4IDAgU4TfH6Cnn7OB94E7n6cCKwifYBkWURnoAxkXURlSAxkYURlSAxkZURlSAxkaURlSAxkbURlSAxkcURlSA4KJS9ln
    HwCAX0BeJ4QDAIK5TgSyAmRCYm+CjiAi1oIrCJ9gGRZRGYQDAUNhbm6CjiAi1oIrCJ9gGRZRGegDAmjBONwfAIBfQF4nhAPC
    w12CKwifYBkWURnoA4IghHv9gisIn2AZFlEZ6AMAwsNdgisIn2AZF1EZUgOCIIR7/YIrCJ9gGRZRGegDAcLDXYIrCJ9gGRhR
    GVIDgiCEe/2CKwifYBkWURnoAwLCw12CKwifYBkZURlSA4IghHv9gisIn2AZFlEZ6AMDwsNdgisIn2AZGlEZUgOCIIR7/YIr
    CJ9gGRZRGegDBMLDXYIrCJ9gGRtRGVIDgiCEe/2CKwifYBkWURnoAwXCw12CKwifYBkcURlSA4IghHv9gisIn2AZFlEZ6AMG
    CgoyMTg0MjEzNDk2IDEgCg==
    """,
  killed: """
    CjIxODQyMTM0OTYgMSAKCjIwMTg1MTA4MTIgMTUgU4TfH6Cnn7OB94E7n2CCiUvZZ+AAgrlOBLIAYGAKCjIzMDQ3NTQ2MDQg
    NjAgVGJ1aWxksEM5u/BBf7MKCjE4MjAxMTM5MDMgNjAgQ4M6dJzpm+qC3zDmPURvbGdhwCkVHqU89eN4ZAbB48sfAIBfQF4n
    hAMKCjM0ODIxNTk2MjggMTQ3IEODOnSc6Zvqgt8w5j1CYm/Ame8e0kP143hkBsEYh4IrCJ9gGRZRGYQDCgozNTQ3ODI5ODgy
    IDIwNSBDgzp0nOmb6oLfMOY9Q2FubsCZ7x54SvXjeGQGwRiHgisIn2AZFlEZ6AMKCjM4MzgyNDYxMTUgMjY0IEODOnSc6Zvq
    gt8w5j1Eb2xnYcApFR4mUvXjeGQGwU7PgisIn2AZFlEZ6AMKCjM3OTA0OTgyMzYgMzI0IEODOnSc6Zvqgt8w5j1Eb2xnYcAp
    FR52V/XjeGQGwU7PgisIn2AZF1EZUgMKCjI5MTkyNjg3OTYgMzg0IEODOnSc6Zvqgt8w5j1Eb2xnYcApFR7cXPXjeGQGwU7P
    gisIn2AZGFEZUgMKCjMwNjg2ODAzMyA0NDQgQ4M6dJzpm+qC3zDmPURvbGdhwCkVHqBl9eN4ZAbBTs+CKwifYBkZURlSAwoK
    NDE5NjkyMTY3OCA1MDMgQ4M6dJzpm+qC3zDmPURvbGdhwCkVHl9r9eN4ZAbBTs+CKwifYBkaURlSAwoKMjQwMzIzNDg1NyA1
    NjMgQ4M6dJzpm+qC3zDmPURvbGdhwCkVHsNv9eN4ZAbBTs+CKwifYBkbURlSAwoKMTcxMzEzMDkxMCA2MjMgQ4M6dJzpm+qC
    3zDmPURvbGdhwCkVHmd09eN4ZAbBTs+CKwifYBkcURlSAwo=
    """,
}

// This is its snapshot after the seventh.
pub const confirmed_by_first_build = """
  CgoKCgoKCgoKCgoKCgoKCgoKCgoKCgoKCgoKCgoKCgoKCgoKCgoKCgoKCgoKCgoKNDM5Nzg5MDQgIzIgNDg1CgoyNDUxMjgz
  ODk2IDAgU4TfH6Cnn7OB94E7n6gCKwifYBkWURnoAxkXURlSAxkYURlSAxkZURlSAxkaURlSAxkbURlSAxkcURlSAxkdURlS
  A4KJS9lnHwCAX0BeJ4QDAIK5TgSyAmRCYm+CjiAi1oIrCJ9gGRZRGYQDAUNhbm6CjiAi1oIrCJ9gGRZRGegDAmnBONwfAIBf
  QF4nhAPCw12CKwifYBkWURnoA4IghHv9gisIn2AZFlEZ6AMAwsNdgisIn2AZF1EZUgOCIIR7/YIrCJ9gGRZRGegDAcLDXYIr
  CJ9gGRhRGVIDgiCEe/2CKwifYBkWURnoAwLCw12CKwifYBkZURlSA4IghHv9gisIn2AZFlEZ6AMDwsNdgisIn2AZGlEZUgOC
  IIR7/YIrCJ9gGRZRGegDBMLDXYIrCJ9gGRtRGVIDgiCEe/2CKwifYBkWURnoAwXCw12CKwifYBkcURlSA4IghHv9gisIn2AZ
  FlEZ6AMGwsNdgisIn2AZHVEZUgOCIIR7/YIrCJ9gGRZRGegDBwoKMjE4NDIxMzQ5NiAxIAo=
  """

// The earliest day is 2026-11-03, ann added the first reading, a typo was retracted, and the latest
// reading is for 2026-11-04.
pub const saved_by_earliest_day_build = SavedSeason {
  stopped: """
    CgoKCgoKCgoKCgoKCgoKCgoKCgoKCgoKCgoKCgoKCgoKCgoKCgoKCgoKCgoKCjI2NzY3NDA4OTYgIzIgNDA1CgozNTQ4MDg0
    MDcwIDAgU4XfHw4joKefs4H3gjuf4aGkAisIn2AZFlEZ6AMZF1EZUgMZGFEZUgMZGVEZUgMZGFFiRG9sZ2FDYW5ugolL2Wcf
    AIBfQF4nhAMAgrlOBLICZEJib4KOICLWgisIn2AZFlEZhAMBQ2FuboKOICLWgisIn2AZFlEZ6AMCaME43B8AgF9AXieEA8EV
    KRkYUcLDXYIrCJ9gGRZRGegDgiCEe/2CKwifYBkWURnoAwDCw12CKwifYBkXURk0IYIghHv9gisIn2AZF1EZNCEAwS+ygisI
    n2AZF1EZNCHCw12CKwifYBkXURlSA4IghHv9gisIn2AZFlEZ6AMAwsNdgisIn2AZGFEZUgOCIIR7/YIrCJ9gGRZRGegDAcLD
    XYIrCJ9gGRlRGVIDgiCEe/2CKwifYBkWURnoAwIKCjIxODQyMTM0OTYgMSAK
    """,
  killed: """
    CjIxODQyMTM0OTYgMSAKCjMwMzQ0MjkyMyAxNSBThd8fDiOgp5+zgfeCO5/hoWDgYIKJS9ln4ACCuU4EsgBgYAoKODM5ODMz
    OTM1IDY1IFRidWlsZLbUxmF4YmH+CgoyODI2MzQ4MTk0IDY1IEODOnSc6Zvqgt8w5j1Eb2xnYcApFR447UK0eWQGwePLHwCA
    X0BeJ4QDCgo0NjIxNDY2NiAxNTEgQ4M6dJzpm+qC3zDmPURvbGdhwCkVHtXxQrR5ZAbBXdMZGFEKCjE5ODc1NzA1MjMgMjAx
    IEODOnSc6Zvqgt8w5j1CYm/Ame8em/VCtHlkBsEYh4IrCJ9gGRZRGYQDCgoxMzA4NzkwMjY3IDI1OSBDgzp0nOmb6oLfMOY9
    Q2FubsCZ7x5p+EK0eWQGwRiHgisIn2AZFlEZ6AMKCjQ0MDcyOTM0NCAzMTggQ4M6dJzpm+qC3zDmPUNhbm7AKRUeTRv6tHlk
    BsFOz4IrCJ9gGRZRGegDCgozNjE1NDY2Njg0IDM3NiBDgzp0nOmb6oLfMOY9RG9sZ2HAKRUeiiH6tHlkBsFOz4IrCJ9gGRdR
    GTQhCgo5MTcwMjIxMTQgNDM2IEODOnSc6Zvqgt8w5j1Eb2xnYcApFR4tJfq0eWQGwaL9GRdRCgo0MTEzMjg1MTcwIDQ4NyBD
    gzp0nOmb6oLfMOY9RG9sZ2HAKRUemCj6tHlkBsFOz4IrCJ9gGRdRGVIDCgozNjAyODk1NDA2IDU0NyBDgzp0nOmb6oLfMOY9
    RG9sZ2HAKRUe2iv6tHlkBsFOz4IrCJ9gGRhRGVIDCgo2OTY3Nzg0OCA2MDcgQ4M6dJzpm+qC3zDmPURvbGdhwCkVHm8u+rR5
    ZAbBTs+CKwifYBkZURlSAwo=
    """,
}

// One sheet added the peak and six low days.
pub const saved_by_sheets_build = SavedSeason {
  stopped: """
    CgoKCgoKCgoKCgoKCgoKCgoKCgoKCgoKCgoKCgoKCgoKCgoKCgoKCgoKCgoKCgo0MzQyNjYwNTcgIzIgMzE3CgoyMDk0MDc0
    NyAwIFOF3x8OI6Cnn7OB94I7n+GhpwIrCJ9gGRZRGegDGRdRGVIDGRhRGVIDGRlRGVIDGRpRGVIDGRtRGVIDGRxRGVID4GFE
    b2xnYYKJS9lnHwCAX0BeJ4QDAIK5TgSyAmRCYm+CjiAi1oIrCJ9gGRZRGYQDAUNhbm6CjiAi1oIrCJ9gGRZRGegDAmLBONwf
    AIBfQF4nhAPCzUenAysIp2Z7xxkWURnoA+AZF1EZUgPgGRhRGVID4BkZURlSA+AZGlEZUgPgGRtRGVID4BkcURlSA+CCIIR7
    /YIrCJ9gGRZRGegDBgoKMjE4NDIxMzQ5NiAxIAo=
    """,
  killed: """
    CjIxODQyMTM0OTYgMSAKCjMwMzQ0MjkyMyAxNSBThd8fDiOgp5+zgfeCO5/hoWDgYIKJS9ln4ACCuU4EsgBgYAoKMTYyNTgx
    NTg2IDY1IFRidWlsZEF0GGVperkQCgoyOTIzODQ1MDcxIDY1IEODOnSc6Zvqgt8w5j1Eb2xnYcApFR6LD0cUemQGwePLHwCA
    X0BeJ4QDCgoxODg4NTg4MzQ0IDE1MSBDgzp0nOmb6oLfMOY9QmJvwJnvHoMRRxR6ZAbBGIeCKwifYBkWURmEAwoKMjE4Mjgy
    NTY1IDIwOSBDgzp0nOmb6oLfMOY9Q2FubsCZ7x6zEkcUemQGwRiHgisIn2AZFlEZ6AMKCjQwNTA0NTAzMzUgMjY3IEODOnSc
    6Zvqgt8w5j1Eb2xnYcApFR7jE0cUemQGwX62gt8fr5mCO5/hoWDgbhkWURnoAxkXURlSAxkYURlSAxkZURlSAxkaURlSAxkb
    URlSAxkcURlSAwo=
    """,
}

// The earliest day is 2026-11-02, and the same sheet also added 50 mm for 2025-03-28, which later
// builds refuse as `too_old`.
pub const saved_by_middle_guess_build = SavedSeason {
  stopped: """
    CgoKCgoKCgoKCgoKCgoKCgoKCgoKCgoKCgoKCgoKCgoKCgoKCgoKCgoKCgoKCjI0MTU5Njg5MDUgIzIgMzQwCgoxMTcwNjQ5
    NzEwIDAgU4XfHw4joKefs4H3gjuf4aGoAisIn2AZz04Z9AEZFlEZ6AMZF1EZUgMZGFEZUgMZGVEZUgMZGlEZUgMZG1EZUgMZ
    HFEZUgMZF1FhRG9sZ2GCiUvZZx8AgF9AXieEAwCCuU4EsgJkQmJvgo4gItaCKwifYBkWURmEAwFDYW5ugo4gItaCKwifYBkW
    URnoAwJjwTjcHwCAX0BeJ4QDwRUpGRdRws1HqAMrCKdme8cZz04Z9AHgGRZRGegD4BkXURlSA+AZGFEZUgPgGRlRGVID4Bka
    URlSA+AZG1EZUgPgGRxRGVID4IIghHv9gisIn2AZFlEZ6AMGCgoyMTg0MjEzNDk2IDEgCg==
    """,
  killed: """
    CjIxODQyMTM0OTYgMSAKCjMwMzQ0MjkyMyAxNSBThd8fDiOgp5+zgfeCO5/hoWDgYIKJS9ln4ACCuU4EsgBgYAoKMTczMzQ1
    Mjc2OCA2NSBUYnVpbGR1nTGTuTbBlwoKMzY3Nzg2NzA5MyA2NSBDgzp0nOmb6oLfMOY9RG9sZ2HAKRUe2+wJtXtkBsHjyx8A
    gF9AXieEAwoKMzczMzA0NTMzIDE1MiBDgzp0nOmb6oLfMOY9RG9sZ2HAKRUeIvAJtXtkBsFd0xkXUQoKNjMwMTk1ODg2IDIw
    MyBDgzp0nOmb6oLfMOY9QmJvwJnvHnb0CbV7ZAbBGIeCKwifYBkWURmEAwoKMzQ1MzkyNzA5MiAyNjAgQ4M6dJzpm+qC3zDm
    PUNhbm7Ame8egvkJtXtkBsEYh4IrCJ9gGRZRGegDCgo0MDU4NTE2NTMgMzE5IEODOnSc6Zvqgt8w5j1Eb2xnYcApFR7X/gm1
    e2QGwX62gt8fr5mCO5/hoWAZF1FwGc9OGfQBGRZRGegDGRdRGVIDGRhRGVIDGRlRGVIDGRpRGVIDGRtRGVIDGRxRGVIDCg==
    """,
}

// A sheet added the peak and five low days, and `add` the sixth. Before those, an `add` of ann's
// and an `apply` with no preview were refused.
pub const saved_by_too_old_build = SavedSeason {
  stopped: """
    CgoKCgoKCgoKCgoKCgoKCgoKCgoKCgoKCgoKCgoKCgoKCgoKCgoKCgoKCgoKCjIyMDMwNzA4NDUgIzIgMzQzCgoyMzI2Njg5
    MjY5IDAgU4XfHw4joKefs4H3gjuf4aGnAisIn2AZFlEZ6AMZF1EZUgMZGFEZUgMZGVEZUgMZGlEZUgMZG1EZUgMZHFEZUgPg
    YURvbGdhgolL2WcfAIBfQF4nhAMAgrlOBLICZEJib4KOICLWgisIn2AZFlEZhAMBQ2FuboKOICLWgisIn2AZFlEZ6AMCY8E4
    3B8AgF9AXieEA8LNR6YDKwinZnvHGRZRGegD4BkXURlSA+AZGFEZUgPgGRlRGVID4BkaURlSA+AZG1EZUgPggiCEe/2CKwif
    YBkWURnoAwXCw12CKwifYBkcURlSA4IghHv9gisIn2AZFlEZ6AMGCgoyMTg0MjEzNDk2IDEgCg==
    """,
  killed: """
    CjIxODQyMTM0OTYgMSAKCjMwMzQ0MjkyMyAxNSBThd8fDiOgp5+zgfeCO5/hoWDgYIKJS9ln4ACCuU4EsgBgYAoKMTU0ODc5
    ODU1OSA2NSBUYnVpbGTH6WpnNQ/VSQoKMzg5NzA1Nzc0MyA2NSBDgzp0nOmb6oLfMOY9RG9sZ2HAKRUe7aEmMnxkBsHjyx8A
    gF9AXieEAwoKMTYyMjQ4MDI5NSAxNTIgQ4M6dJzpm+qC3zDmPUJib8CZ7x6loyYyfGQGwRiHgisIn2AZFlEZhAMKCjE0NTQ2
    Nzg4MjAgMjEwIEODOnSc6Zvqgt8w5j1DYW5uwJnvHjekJjJ8ZAbBGIeCKwifYBkWURnoAwoKOTI5MDQxNDYyIDI2OSBGgzp0
    nOmb6oLfMOY9Q2FubsCZ7x6fpCYyfGQGwU7PgisIn2AZFlH7SgoKNTQ5NTI0MzM1IDMyNiBGgzp0nOmb6oLfMOY9RG9sZ2HA
    KRUeBqUmMnxkBsF+tuAKCjMxMjExNDExODIgMzc1IEODOnSc6Zvqgt8w5j1Eb2xnYcApFR6fpSYyfGQGwX62gt8fr5mCO5/h
    oWDgbBkWURnoAxkXURlSAxkYURlSAxkZURlSAxkaURlSAxkbURlSAwoKMzMwMDEzMzcwMCA0NzMgQ4M6dJzpm+qC3zDmPURv
    bGdhwCkVHkKmJjJ8ZAbBTs+CKwifYBkcURlSAwo=
    """,
}
