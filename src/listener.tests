// Measures samples for the tests, knowing nothing of how they were made.
import math { pi, tau }

const sample_rate = 44_100.0

pub fn strength_of(wave: [F64], hertz: F64) -> F64 {
  step = tau * hertz / sample_rate
  feedback = 2.0 * step.cos()
  var last = 0.0, earlier = 0.0
  for value in wave {  // Goertzel's recurrence, for one line of the spectrum.
    next = value + feedback * last - earlier
    earlier = last
    last = next
  }

  (last - earlier * step.cos()).hypot(earlier * step.sin())
}

// The highest peak in the spectrum of a whole sound, with no window, at any frequency from 0 up.
pub fn strongest_hertz(samples: [i16]) -> F64 {
  wave = samples.map(sample => F64(sample))
  lines = spectrum_of(wave)
  spacing = sample_rate / 2.0 / F64(lines.size)
  highest = lines.max() else panic("there are lines")

  // A peak can lie between two lines, so each one that comes close is looked at more finely.
  var peaks = List<F64>()
  for at in 0..lines.size - 1 {
    if lines[at] >= max(0.85 * highest, max(lines[max(at - 1, 0)], lines[at + 1])) {
      peaks.push(peak_near(wave, F64(at) * spacing, spacing))
    }
  }

  peaks.max_by(hertz => strength_of(wave, hertz)) else panic("there's a peak")
}

fn peak_near(wave: [F64], start: F64, spacing: F64) -> F64 {
  var hertz = start, step = spacing
  for _ in 0..12 {
    step /= 2.0
    hertz += if strength_of(wave, hertz + 1e-4) > strength_of(wave, hertz) { step } else { -step }
  }

  hertz.abs()
}

// The fast Fourier transform of the wave, with at least as much silence after it.
fn spectrum_of(wave: [F64]) -> List<F64> {
  var size = 2
  while size < 2 * wave.size { size *= 2 }

  // Each pass halves the step between the samples that are transformed together.
  var points = List.filled_by(size, at => (if at < wave.size { wave[at] } else { 0.0 }, 0.0))
  var next = copy points, done = 1
  while done < size {
    step = size / done / 2
    for line in 0..done {
      angle = -pi * F64(line) / F64(done)
      (cos, sin) = (angle.cos(), angle.sin())
      for at in 0..step {
        (x, y) = points[2 * line * step + at]
        (u, v) = points[(2 * line + 1) * step + at]
        (turned_u, turned_v) = (u * cos - v * sin, u * sin + v * cos)
        next[line * step + at] = (x + turned_u, y + turned_v)
        next[(line + done) * step + at] = (x - turned_u, y - turned_v)
      }
    }

    swap(edit points, edit next)
    done *= 2
  }

  points[..size / 2].map(((x, y)) => x.hypot(y))
}

test "the listener finds the stronger of two tones, between the spectrum's lines" {
  hertz = each(20.3, 110.7, 9000.1)
  samples = List.filled_by(30_000, at => {
    turn = tau * F64(at) / sample_rate
    i16(
      (9000.0 * (hertz * turn).cos() + 8700.0 * (500.0 * turn).cos()).to_int_clamped(
        -20_000,
        20_000,
      )
    )
  })

  expect strongest_hertz(samples).is_near(hertz, 0.02)
}
