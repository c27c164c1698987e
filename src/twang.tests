import ./stalk { Load }

fn pure(pitch: F64, decay: F64 = 0.0) -> Partial { Partial { pitch, level: 1.0, decay } }
fn loudest(samples: [i16]) -> Int { samples.map(sample => Int(sample).abs()).max() else 0 }

test "a steady partial rings at the note times its pitch" {
  samples = twang([pure(1.5)], 200.0, 2 * sample_rate)
  var rises = 0
  for at in sample_rate / 2..3 * sample_rate / 2 {
    if samples[at] < 0 <= samples[at + 1] { rises += 1 }
  }

  expect rises == 300
}

test "the blocks follow the plain formula" {
  var wave = List.filled(9001, 0.0)
  add_partial(edit wave, Partial { pitch: 7.0, level: -0.5, decay: 9.0 }, 110.0)
  for at, value in wave {
    time = F64(at) / 44100.0
    turns = 770.0 * (time + 0.00075 * (1.0 - (-40.0 * time).exp()))
    expect value.is_near(-0.5 * (-9.0 * time).exp() * (tau * turns).cos(), 3e-4)
  }
}

test "a partial that's too high to record is left out" {
  expect twang([pure(1.0), pure(30.0)], 1000.0, 2000) == twang([pure(1.0)], 1000.0, 2000)
}

test "silence stays silent" {
  expect twang([], 110.0, 3) == [0, 0, 0]
  expect twang([pure(1.0)], 110.0, 0).is_empty()
}

test "any loads make a twang that starts and ends at rest, with no flat top" (loads: List<Load>) {
  samples = twang(stalk.partials(loads), 220.0, 4000)
  expect samples[0] == 0 and samples[3999] == 0
  expect loudest(samples) == peak_level
  expect samples.count(sample => Int(sample).abs() == peak_level) <= 2
}
