// A set of identifiers, with one bit for each.
import ./frame { Id, id_count }
import ./nodes { first, has, only }

const word_bits = 64
const word_count = id_count / word_bits

pub type IdSet { words: [u64; word_count] }

pub fn IdSet.new() -> IdSet {
  claim every id: Id { not result.has(id) }

  IdSet { words: [0; word_count] }
}

pub fn IdSet.has(self, id: Id) -> Bool { has(@words[id / word_bits], id % word_bits) }

pub fn IdSet.add(edit self, id: Id) {
  claim every other: Id { @has(other) == (other == id or (old self).has(other)) }

  @words[id / word_bits] |= only(id % word_bits)
}

pub fn IdSet.remove(edit self, id: Id) {
  claim every other: Id { @has(other) == (other != id and (old self).has(other)) }

  @words[id / word_bits] &= ~only(id % word_bits)
}

pub fn IdSet.lowest(self) -> Id? {
  claim if result is some(id) { @has(id) }
  claim every other: Id {
    if @has(other) { result is some(id) and id <= other }
  }

  for at, word in @words {
    if word != 0 { return at * word_bits + first(word) }
  }

  none
}
