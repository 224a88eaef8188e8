// Many short texts, kept end to end in one.

pub type Labels { pub readonly text: Text = "", ends: List<Size> = [] }

pub fn Labels.new() -> Labels { Labels {} }

pub fn Labels.count(self) -> Size { @ends.size }

// `at`, for claims. It has an answer for any number.
pub spec fn Labels.label(self, number: Int) -> [u8] {
  opaque

  end = @ends.get(number) else return []
  start = @ends.get(number - 1) else 0
  if start <= end <= @text.size { @text.bytes[start..end] } else { [] }
}

pub inline fn Labels.at(self, number: Int) -> Str {
  claim 0 <= number < @count() and result.bytes == @label(number)

  @text[if number == 0 { 0 } else { @ends[number - 1] }..@ends[number]]
}

pub fn Labels.reserve(edit self, bytes: Size) { @text.reserve(bytes) }

pub fn Labels.push(edit self, label: Str) {
  @text.add(label)
  @ends.push(@text.size)
}

// Labels that all differ, and can be looked up. A slot has a label's number plus 1, or 0 if it's
// free. At least a third of them are free, and their count is a power of two.
pub type Index { pub readonly labels: Labels = Labels {}, slots: List<u32> = [0, 0] }

pub fn Index.new() -> Index { Index {} }

inline fn hash_of(label: [u8]) -> u64 {
  var hash = u64(label.size), at: Size = 0
  while at + 8 < label.size {
    hash = mixed(hash ^ label.load_le64(at))
    at += 8
  }

  mixed(mixed(hash ^ label[at..].load_le64_padded()))
}

inline fn mixed(bits: u64) -> u64 {
  odd: u64 = 0x9e37_79b9_7f4a_7c15
  bits.mul_high(odd) ^ (bits *% odd)
}

// The slot that has this label, or else the one that would get it.
inline fn Index.slot_for(self, label: [u8]) -> Int {
  claim 0 <= result < @slots.size
  claim @slots[result] == 0
    or (@slots[result] <= @labels.count() and @labels.label(@slots[result] - 1) == label)

  mask = @slots.size - 1
  var slot = Int(hash_of(label) & u64(mask))
  while @slots[slot] != 0 and @labels.at(@slots[slot] - 1).bytes != label {
    slot = (slot + 1) & mask
  }

  slot
}

pub fn Index.find(self, label: [u8]) -> Int? {
  claim if result is some(number) {
    0 <= number < @labels.count() and @labels.label(number) == label
  }

  found = @slots[@slot_for(label)]
  if found == 0 { none } else { Int(found) - 1 }
}

// Makes room for this many labels in all.
pub fn Index.reserve(edit self, count: Size) {
  claim @labels.count() == old @labels.count()

  @labels.ends.reserve(max(count - @labels.count(), 0))
  if 3 * count <= 2 * @slots.size { return }
  @slots = List.filled(1 << (3 * count / 2).bit_width(), u32(0))
  for number in 0..@labels.count() { @slots[@slot_for(@labels.at(number))] = u32(number + 1) }
}

// Returns the label's number, which is the next one if it's new.
pub fn Index.add(edit self, label: Str) -> Int {
  claim @labels.count() == max(old @labels.count(), result + 1) and result <= old @labels.count()

  if 3 * @labels.count() + 3 > 2 * @slots.size { @reserve(@labels.count() + 1) }
  slot = @slot_for(label)
  if @slots[slot] == 0 {
    @labels.push(label)
    @slots[slot] = u32(@labels.count())
  }

  Int(@slots[slot]) - 1
}
