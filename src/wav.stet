// The bytes of a WAV file with one channel of 16-bit samples.
part promises/wav, proof_steps/wav

// The file's sizes are 32 bits, and the larger one counts 36 bytes of the header.
pub const max_samples = ((1 << 32) - 1 - 36) / 2

pub type SampleCount = Int where 0 <= it <= max_samples

pub fn header(sample_rate: u16, sample_count: SampleCount) -> List<u8> {
  claim result.size == 44
  claim result.le32(4) is some(size) and size == 36 + 2 * sample_count
  claim result.le32(40) is some(size) and size == 2 * sample_count

  var bytes = copy "RIFF".bytes
  bytes.put_le32(u32(36 + 2 * sample_count))
  bytes.extend("WAVEfmt ")
  bytes.put_le32(16)  // The size of this chunk.
  bytes.put_le16(1)   // Uncompressed.
  bytes.put_le16(1)   // Channels.
  bytes.put_le32(sample_rate)
  bytes.put_le32(2 * u32(sample_rate))  // Bytes a second.
  bytes.put_le16(2)                     // Bytes a sample.
  bytes.put_le16(16)                    // Bits a sample.
  bytes.extend("data")
  bytes.put_le32(u32(2 * sample_count))
  bytes
}

pub fn encode(samples: [i16]) -> List<u8> {
  claim result == bytes_of(samples)

  var bytes = List<u8>()
  for at, sample in samples {
    invariant bytes == bytes_of(samples[..at])

    bytes.put_le16(u16.wrap(sample))
  }

  bytes
}

expect encode([1, -2, 29_000]) == [0x01, 0x00, 0xfe, 0xff, 0x48, 0x71]
expect header(44_100, 3).size == 44

expect header(44_100, 3) == concat([
  "RIFF",
  [42, 0, 0, 0],
  "WAVEfmt ",
  [16, 0, 0, 0, 1, 0, 1, 0],
  [0x44, 0xac, 0, 0],
  [0x88, 0x58, 1, 0],
  [2, 0, 16, 0],
  "data",
  [6, 0, 0, 0],
])

expect header(44_100, max_samples).le32(4) == 0xffff_fffe
