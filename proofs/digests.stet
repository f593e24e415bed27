// Lemmas about the CRC-64 that a cursor's digest is.

import crc

pub proof fn digest_in_pieces(digest: u64, first: [u8], second: [u8]) {
  decreases second.size
  claim crc.crc64_of(crc.crc64_of(digest, first), second) == crc.crc64_of(digest, first + second)

  if second.size > 0 { digest_in_pieces(digest, first, second[..second.size - 1]) }
}

// The same bytes never take two digests to one.
pub proof fn digests_stay_apart(a: u64, b: u64, bytes: [u8]) {
  claim (crc.crc64_of(a, bytes) == crc.crc64_of(b, bytes)) == (a == b)

  registers_stay_apart(~a, ~b, bytes)
}

proof fn registers_stay_apart(a: u64, b: u64, bytes: [u8]) {
  decreases bytes.size
  claim (crc.crc64_register(a, bytes) == crc.crc64_register(b, bytes)) == (a == b)

  if bytes.size > 0 {
    most = bytes[..bytes.size - 1]
    last = u64(bytes[bytes.size - 1])
    registers_stay_apart(a, b, most)
    (first, second) = (crc.crc64_register(a, most), crc.crc64_register(b, most))
    shifts_stay_apart(first ^ last, second ^ last, 8)
  }
}

proof fn shifts_stay_apart(a: u64, b: u64, count: Int) {
  decreases count
  claim (crc.crc64_shifts(a, count) == crc.crc64_shifts(b, count)) == (a == b)

  if count > 0 {
    shifts_stay_apart(a, b, count - 1)
    shift_stays_apart(crc.crc64_shifts(a, count - 1), crc.crc64_shifts(b, count - 1))
  }
}

proof fn shift_stays_apart(a: u64, b: u64) {
  claim (crc.crc64_shift(a) == crc.crc64_shift(b)) == (a == b) by bits
}
