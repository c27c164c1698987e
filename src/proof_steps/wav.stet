// The step that lets a file be written a piece at a time.
part of wav

pub proof fn bytes_join(first: [i16], second: [i16]) {
  claim bytes_of(first + second) == bytes_of(first) + bytes_of(second)
}
