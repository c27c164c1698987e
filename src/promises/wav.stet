// How samples are laid out in a file, and that they read back.
part of wav

// No sample wraps around on its way into the file.
pub proof fn samples_read_back(samples: [i16], at: Int) {
  require 0 <= at < samples.size

  claim sample_at(bytes_of(samples), at) == samples[at]
}

pub spec fn bytes_of(samples: [i16]) -> [u8] {
  opaque

  claim result.size == 2 * samples.size

  range_list(0, 2 * samples.size).map(at => byte_of(samples[at / 2], at % 2 == 1))
}

spec fn byte_of(sample: Int, is_high: Bool) -> u8 {
  u8((if is_high { sample.floor_div(256) } else { sample }).floor_mod(256))
}

// What a player reads at a position: two bytes, the low one first, in two's complement.
pub spec fn sample_at(bytes: [u8], at: Int) -> Int {
  require 0 <= at, 2 * at + 1 < bytes.size

  high = Int(bytes[2 * at + 1])
  Int(bytes[2 * at]) + 256 * if high < 128 { high } else { high - 256 }
}
