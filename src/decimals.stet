// Reads a plain decimal eight digits at a time.
part of cells

// The number that the `count` digits before `end` spell.
spec fn number_before(text: [u8], end: Int, count: Int) -> Int {
  decreases count

  if count <= 0 { return 0 }
  10 * number_before(text, end - 1, count - 1) + (text.get(end - 1) else 0) - '0'
}

spec fn are_digits(text: [u8], start: Int, end: Int) -> Bool {
  0 <= start <= end <= text.size and every at in start..end { '0' <= text[at] <= '9' }
}

// Whether the text from `sign_at` to `end` is this number: perhaps a minus sign, some digits, and
// then either nothing or a point and the number's places.
spec fn spells(text: [u8], sign_at: Int, end: Int, number: Scaled) -> Bool {
  is_negative = text.get(sign_at) == '-'
  start = sign_at + Int(is_negative)
  has_point = number.places > 0 or text.get(end - 1) == '.'
  point = if has_point { end - number.places - 1 } else { end }
  magnitude = number_before(text, point, point - start) * pow10(number.places)
    + number_before(text, end, number.places)
  start < point
    and are_digits(text, start, point)
    and (not has_point or (text.get(point) == '.' and are_digits(text, point + 1, end)))
    and number.digits == if is_negative { -magnitude } else { magnitude }
}

inline fn decimal_in(text: [u8], sign_at: Size, end: Size) -> Scaled? {
  claim if result is some(number) { spells(text, sign_at, end, number) }

  is_negative = text[sign_at] == '-'
  start = sign_at + Int(is_negative)
  if start < 8 or start >= end { return none }

  last = digits_before(text, end, min(end - start, 8))
  if non_digits(last) == 0 and end - start <= 8 {
    return Scaled { digits: signed(value_of(last), is_negative), places: 0 }
  }

  places = non_digits(last).leading_zeros() / 8
  point = end - places - 1
  if places > 7 or text[point] != '.' or not (1 <= point - start <= 8) { return none }
  whole = digits_before(text, point, point - start)
  if non_digits(whole) != 0 { return none }
  fraction = last_digits(last, places)

  // Each word is worth what its own digits spell.
  proof word_spells(text, point, point - start, whole)
  proof word_spells(text, end, places, fraction)
  digits = value_of(whole) * powers_of_ten[places] + value_of(fraction)
  Scaled { digits: signed(digits, is_negative), places }
}

spec fn byte_of(word: u64, lane: Int) -> Int {
  if 0 <= lane < 8 { Int((word >> (8 * lane)) & 0xff) } else { 0 }
}

// Whether a word has the `count` bytes before `end` as digits, after leading zeros.
spec fn has_bytes(word: u64, text: [u8], end: Int, count: Int) -> Bool {
  0 <= count <= 8 and 8 <= end <= text.size and every lane in 0..8 {
    byte_of(word, lane) == if lane < 8 - count { 0 } else { Int(text[end - 8 + lane] ^ '0') }
  }
}

spec fn is_all_digits(word: u64) -> Bool {
  every lane in 0..8 { byte_of(word, lane) <= 9 }
}

spec fn number_in(word: u64) -> Int {
  10_000_000 * byte_of(word, 0)
    + 1_000_000 * byte_of(word, 1)
    + 100_000 * byte_of(word, 2)
    + 10_000 * byte_of(word, 3)
    + 1000 * byte_of(word, 4)
    + 100 * byte_of(word, 5)
    + 10 * byte_of(word, 6)
    + byte_of(word, 7)
}

proof fn word_spells(text: [u8], end: Int, count: Int, word: u64) {
  require has_bytes(word, text, end, count), is_all_digits(word)
  claim are_digits(text, end - count, end) and number_in(word) == number_before(text, end, count)

  prove every lane in 8 - count..8 { byte_of(word, lane) == text[end - 8 + lane] - '0' }
}

inline fn last_digits(word: u64, count: Int) -> u64 {
  require 0 <= count <= 7
  claim every lane in 0..8 {
    byte_of(result, lane) == if lane < 8 - count { 0 } else { byte_of(word, lane) }
  }

  claim if count <= non_digits(word).leading_zeros() / 8 { is_all_digits(result) }

  word & ~(u64.max_value() >> (8 * count))
}

inline fn signed(magnitude: Int, is_negative: Bool) -> Int {
  magnitude * (1 - 2 * Int(is_negative))
}

// Returns the `count` bytes before `end` as digits from 0 to 9, after leading zeros. The first is
// the word's lowest byte.
inline fn digits_before(text: [u8], end: Size, count: Int) -> u64 {
  require 1 <= count <= 8
  claim has_bytes(result, text, end, count)

  (text.load_le64(end - 8) ^ 0x3030_3030_3030_3030) & (u64.max_value() <<% (64 - 8 * count))
}

// Sets the top bit of each byte that's more than 9.
inline fn non_digits(word: u64) -> u64 {
  claim (result == 0) == is_all_digits(word)

  (((word & 0x7f7f_7f7f_7f7f_7f7f) + 0x7676_7676_7676_7676) | word) & 0x8080_8080_8080_8080
}

// Each product joins neighboring groups of digits, and what it carries out of the word isn't
// needed.
inline fn value_of(digits: u64) -> Int {
  claim if is_all_digits(digits) { result == number_in(digits) }

  pairs = ((digits *% (1 + (10 << 8))) >> 8) & 0x00ff_00ff_00ff_00ff
  fours = ((pairs *% (1 + (100 << 16))) >> 16) & 0x0000_ffff_0000_ffff
  Int((fours *% (1 + (10_000 << 32))) >> 32)
}
