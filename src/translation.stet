// The table of a NEXUS file's `translate` command, whose keys stand for the names of species.

pub type Table { names_by_key: Map<List<u8>, List<u8>>, names: Set<List<u8>> }
  claim every name: List<u8> { @names.has(name) == @has_name(name) }

spec fn Table.has_name(self, name: [u8]) -> Bool {
  any _, given in @names_by_key { given == name }
}

pub type Repeat = key | name

// Under a table with no pairs, every tip is a name.
pub fn Table.new() -> Table { Table { names_by_key: Map(), names: Set() } }

pub fn Table.add(edit self, key: [u8], name: [u8]) fails Repeat {
  claim fails == ((old self).names_by_key.has(key) or (old self).has_name(name))
  claim if succeeds {
    every other: List<u8> {
      if other == key {
        @names_by_key.get(other) == name
      } else {
        @names_by_key.get(other) == (old @names_by_key).get(other)
      }
    }
  }

  if @names_by_key.has(key) { fail Repeat.key }
  if @names.has(name) { fail Repeat.name }
  @names_by_key[key] = name
  @names.add(name)
}

// Returns the name that a tip stands for, or none if it's not in the table.
pub inline fn Table.name_of(self, tip: [u8]) -> [u8]? {
  claim if @names_by_key.get(tip) is some(name) {
    result is some(found) and found == name
  } else if @names_by_key.is_empty() or @has_name(tip) {
    result == tip
  } else {
    result is none
  }

  if @names_by_key.is_empty() { return tip }
  if @names_by_key.get(tip) is some(name) { return name }
  if @names.has(tip) { tip } else { none }
}
