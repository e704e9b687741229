// Remembers the answers to a slow question, in a hash table that's kept so empty that the first
// slot tried is nearly always the right one. It forgets them all whenever it fills up.

const first_slot_count = 1 << 8
const max_slot_count = 1 << 18
const slots_per_answer = 6

// This key marks a free slot, so it can't be asked about.
const no_key = u64.max_value()

pub type Memo { slots: List<Slot>, answer_count: Size = 0 }

type Slot { key: u64 = no_key, answer: u64 = 0 }

pub fn Memo.new() -> Memo { Memo { slots: List.filled(first_slot_count, Slot {}) } }

// Makes one key out of two ids, neither of which is the largest u32.
pub inline fn pair(first: u32, second: u32) -> u64 { (u64(first) << 32) | second }

pub inline fn Memo.get(self, key: u64) -> u64? {
  var at = home(key)
  loop {
    at &= @slots.size - 1
    if @slots[at].key == key { return @slots[at].answer }
    if @slots[at].key == no_key { return none }
    at += 1
  }
}

// Replaces any answer that the key had. The table grows until it has room for the rivals of every
// clade, in a tree of this many species.
pub fn Memo.put(edit self, key: u64, answer: u64, species_count: Size) {
  require key != no_key

  if @answer_count * slots_per_answer > @slots.size {
    may_grow = @slots.size < max_slot_count and @answer_count < 1000 + 8 * species_count
    @slots.fill(Slot {})
    if may_grow { @slots.grow_by(@slots.size, Slot {}) }
    @answer_count = 0
  }

  mask = @slots.size - 1
  var at = home(key) & mask
  while @slots[at].key != no_key and @slots[at].key != key { at = (at + 1) & mask }
  @answer_count += Int(@slots[at].key == no_key)
  @slots[at] = Slot { key, answer }
}

inline fn home(key: u64) -> Int { Int((key *% 0x9e37_79b9_7f4a_7c15) >> 46) }
