// Remembers what short pieces of text were read as, since a score repeats a few of them endlessly.

pub const longest = 32

// A piece's bytes, followed by zeros.
pub type Key = [u64; longest / 8]

const ones_then_zeros: List<u8> =
  List.filled_by(2 * longest, i => if i < longest { u8(255) } else { u8(0) })

// The key of the first `size` of 32 bytes. A piece mustn't end in a zero byte.
pub inline fn key_of(bytes: [u8], size: Size) -> Key {
  require bytes.size == longest, size <= longest

  mask = ones_then_zeros[longest - size..][..longest]
  [
    bytes.load_le64(0) & mask.load_le64(0),
    bytes.load_le64(8) & mask.load_le64(8),
    bytes.load_le64(16) & mask.load_le64(16),
    bytes.load_le64(24) & mask.load_le64(24),
  ]
}

const slot_bits = 12
const slot_count = 1 << slot_bits

pub type Memo<T: Plain> {
  // An open hash table. A slot is 0, or 1 more than an index into `entries`.
  slots: [u16; slot_count] = [0; slot_count],
  entries: List<(Key, T)> = [],
}

pub fn Memo.new<T: Plain>() -> Memo<T> { Memo<T> {} }

inline fn first_slot(key: Key) -> Size {
  mixed = (key[0] +% key[1].rotate_left(21)) ^ (key[2] +% key[3].rotate_left(43))
  Size((mixed *% 0x9e37_79b9_7f4a_7c15) >> (64 - slot_bits))
}

pub inline fn Memo.get(self, key: Key) -> T? {
  var slot = first_slot(key)
  while @slots[slot] != 0 {
    entry = @entries[@slots[slot] - 1]
    if entry.0 == key { return entry.1 }
    slot = (slot + 1) % slot_count
  }

  none
}

// It forgets everything when it's an eighth full, so that a first guess is nearly always right.
pub fn Memo.put(edit self, key: Key, value: T) {
  if @get(key) is not none { return }
  if @entries.size == slot_count / 8 { (@slots, @entries) = ([0; slot_count], []) }

  var slot = first_slot(key)
  while @slots[slot] != 0 { slot = (slot + 1) % slot_count }
  @entries.push((key, value))
  @slots[slot] = u16(@entries.size)
}

test "a memo never gives another piece's value, and keeps the latest" {
  var memo = Memo<Int>()
  for n in 0..3000 {
    text = "{n % 700} mf left"
    key = key_of(text.pad_end(longest, 'x').bytes, text.size)
    expect (memo.get(key) else n % 700) == n % 700
    memo.put(key, n % 700)
    expect memo.get(key) == n % 700
  }
}
