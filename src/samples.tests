const run = Run {
  header: Header { melt: "PP", serial: "A5", bore: 1, barrel: 15 },
  readings: [Reading { speed: 2, pressure: 300 }, Reading { speed: 20, pressure: 900 }],
}

test "each reading of a run becomes a sample" {
  samples = of_run("a.run", run, Die { serial: "A5", bore: 1, length: 5 })
  expect samples.map(sample => sample.reading.pressure) == [300, 900]
  expect samples.all(sample => sample.setup.name == "a.run")
  expect samples[0].condition() == Condition { melt: "PP", bore: 1, step: 178 }
  expect samples[1].condition() == Condition { melt: "PP", bore: 1, step: 278 }
}

test "a die that disagrees with the header is refused" {
  expect of_run("a.run", run, Die { serial: "a5", bore: 1, length: 5 }) fails :wrong_serial(
    "A5",
    "a5",
  )
  expect of_run("a.run", run, Die { serial: "A5", bore: 1.000001, length: 5 }) fails :wrong_bore(
    "A5",
    1,
    1.000001,
  )
}

test "a given length replaces its own die's, and no other's" {
  listed = Die { serial: "A5", bore: 1, length: 5 }
  length: Millimeters = each(1.000001, 4.5, 5)
  samples = of_run("a.run", run, listed, Map.of_pairs([("A10", 9), ("A5", length)]))
  expect samples.map(sample => sample.setup.die) == List.filled(2, Die { ..listed, length })

  others: Lengths = Map.of_pairs([("a5", length), ("A50", length), ("A10", 0.5)])
  expect of_run("a.run", run, listed, others) == of_run("a.run", run, listed)
}

test "a given length has to be longer than the bore" {
  length: Millimeters = each(0.000001, 0.5, 1)
  listed = Die { serial: "A5", bore: 1, length: 5 }
  expect of_run("a.run", run, listed, Map.of_pairs([("A5", length)])) fails :too_short(
    "A5",
    length,
    1,
  )
}

test "a given length can't be longer than the table's" {
  length: Millimeters = each(5.000001, 6)
  listed = Die { serial: "A5", bore: 1, length: 5 }
  expect of_run("a.run", run, listed, Map.of_pairs([("A5", length)])) fails :too_long(
    "A5",
    length,
    5,
  )
}

test "a narrow barrel is reported before a length that's too long" {
  narrow = Run { ..run, header: Header { ..run.header, barrel: 1 } }
  listed = Die { serial: "A5", bore: 1, length: 5 }
  expect of_run("a.run", narrow, listed, Map.of_pairs([("A5", 6)])) fails :narrow_barrel(1, 1)
}

test "the apparent rate is 32 Q over pi times the bore cubed" {
  // 2 mm/min in a 15 mm barrel is 5.8905 cubic mm a second.
  expect apparent_rate(2, 15, 1).is_near(60.0, 1e-9)
  expect apparent_rate(2, 15, 2).is_near(7.5, 1e-9)

  // 6 mm/min in a 9.55 mm barrel is 7.16303 cubic mm a second.
  expect apparent_rate(6, 9.55, 1).is_near(72.962, 1e-9)
  expect apparent_rate(6, 9.55, 0.5).is_near(583.696, 1e-9)
}

// The steps beside 100/s are at 97.72 and 102.33, and the edges between are at 98.855 and 101.158.
test nearest_step {
  1.0    => 0
  0.01   => -200
  0.989  => 0
  0.988  => -1
  98.85  => 199
  98.86  => 200
  101.15 => 200
  101.16 => 201
}

test "every speed and diameter has a step" (speed: Speed, barrel: Diameter, bore: Diameter) {
  rate = apparent_rate(speed, barrel, bore)
  step_rate = 10.0.pow(F64(nearest_step(rate)) / 100.0)
  expect 0.9885 < rate / step_rate < 1.0116
}
