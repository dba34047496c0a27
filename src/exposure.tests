test "a night with two events" {
  heard = Exposure.of([30.0, 70.0, 75.0, 30.0, 30.0, 30.0, 75.0, 30.0], 60.0)
  expect (heard.peak, heard.peak_at) == (75.0, 2)
  expect (heard.events, heard.loud_seconds, heard.quiet_seconds) == (2, 3, 5)
  expect heard.longest_quiet == Spell { start: 3, end: 6, is_loud: false }
}

test "a peak isn't rounded, and its second is measured from it, however the levels creep up" {
  levels = [0.0, 4e-10, 8e-10, 12e-10, 16e-10, 0.0].map(rise => 70.0 + rise)
  heard = Exposure.of(levels, 60.0)
  expect (heard.peak, heard.peak_at) == (levels[4], 2)
}

test "a night that's loud throughout is one event, with no quiet period" {
  heard = Exposure.of([70.0, 70.0, 70.0], 60.0)
  expect (heard.events, heard.loud_seconds, heard.quiet_seconds) == (1, 3, 0)
  expect heard.longest_quiet is none
}

test "the quiet before the first event and after the last one counts" {
  expect Exposure.of([30.0, 30.0, 70.0, 30.0], 60.0).longest_quiet?.start == 0
  expect Exposure.of([30.0, 70.0, 30.0, 30.0], 60.0).longest_quiet?.start == 2
}

test "of two quiet periods that are equally long, the earlier is reported" {
  expect Exposure.of([70.0, 30.0, 70.0, 30.0], 60.0).longest_quiet?.start == 1
}

test "every night of ten seconds agrees with reading it as words" {
  for bits in 0..1024 {
    is_loud = List.filled_by(10, second => ((bits >> second) & 1) == 1)
    events = is_loud.map(loud => if loud { "x" } else { " " }).join("")
    rests = is_loud.map(loud => if loud { " " } else { "z" }).join("")

    heard = Exposure.of(is_loud.map(loud => if loud { 60.0 } else { 59.0 }), 60.0)
    expect heard.events == events.words().count()
    expect (heard.loud_seconds, heard.quiet_seconds) == (events.count("x"), rests.count("z"))
    expect heard.longest_quiet.map(rest => rest.seconds())
      == rests.words().map(rest => rest.size).max()
  }
}
