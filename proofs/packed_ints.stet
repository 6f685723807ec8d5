// Why a 64-bit store changes just one of the numbers in a packed list.
part of packed_ints

spec fn packs(bytes: [u8], width: Width, items: [Int]) -> Bool {
  bytes.size == items.size * width + 8
    and is_zero_from(bytes, items.size * width)
    and every index, item in items { decode(code_at(bytes, index * width, width)) == item }
}

spec fn code_at(bytes: [u8], at: Int, width: Width) -> u64 {
  opaque
  if 0 <= at and at + 8 <= bytes.size <= 1 << 48 {
    bytes.load_le64(at) & mask_for(width)
  } else {
    0
  }
}

spec fn is_zero_from(bytes: [u8], start: Int) -> Bool {
  every at in 0..bytes.size { at < start or bytes[at] == 0 }
}

proof fn item_is_packed(bytes: List<u8>, width: Width, items: [Int], index: Int) {
  require bytes.size <= 1 << 48, packs(bytes, width, items), 0 <= index < items.size
  claim index * width + 8 <= bytes.size
  claim decode(bytes.load_le64(index * width) & mask_for(width)) == items[index]
}

proof fn zeros_load_as_zero(bytes: [u8], at: Int) {
  require 0 <= at, at + 8 <= bytes.size <= 1 << 48, is_zero_from(bytes, at)
  claim bytes.load_le64(at) == 0
}

proof fn code_is_in_its_bytes(a: [u8], b: [u8], at: Int, width: Width) {
  require 0 <= at, at + 8 <= a.size <= 1 << 48, at + 8 <= b.size <= 1 << 48
  require every k in at..at + width { a[k] == b[k] }
  claim code_at(a, at, width) == code_at(b, at, width)

  mask_keeps_low_bytes(a.load_le64(at), b.load_le64(at), width)
}

proof fn mask_keeps_low_bytes(a: u64, b: u64, width: Width) {
  require every k in 0..8 { k >= width or byte_of(a, k) == byte_of(b, k) }
  claim a & mask_for(width) == b & mask_for(width) by bits
}

proof fn merging_keeps_high_bytes(word: u64, code: u64, width: Width) {
  require code <= mask_for(width)
  claim ((word & ~mask_for(width)) | code) & mask_for(width) == code by bits
  claim every k in 0..8 {
    k < width or byte_of((word & ~mask_for(width)) | code, k) == byte_of(word, k)
  } by bits
}

proof fn zeros_are_packed(before: [u8], after: [u8], width: Width, items: [Int], count: Int) {
  require packs(before, width, items), count >= 0
  require after.size == before.size + count * width, after.size <= 1 << 48
  require before.is_prefix_of(after), is_zero_from(after, before.size)
  claim packs(after, width, items + zero_list(count))
}

proof fn store_sets_one_item(
  before: [u8],
  after: [u8],
  width: Width,
  items: [Int],
  index: Int,
  code: u64,
  number: Int,
) {
  spec at = index * width

  require packs(before, width, items), 0 <= index < items.size
  require code <= mask_for(width), decode(code) == number
  require after.size == before.size, after.size <= 1 << 48
  require after.load_le64(at) == (before.load_le64(at) & ~mask_for(width)) | code
  require every k in 0..after.size { at <= k < at + 8 or after[k] == before[k] }

  claim every k in 0..after.size { at <= k < at + width or after[k] == before[k] }
  claim packs(after, width, items.with_item_at(index, number))

  loaded_word_has_bytes(before, at)
  loaded_word_has_bytes(after, at)
  merging_keeps_high_bytes(before.load_le64(at), code, width)
  prove every other in 0..items.size {
    if other != index {
      code_at(after, other * width, width) == code_at(before, other * width, width)
    }
  } by {
    code_is_in_its_bytes(before, after, other * width, width)
  }
}
