// A set of identifiers, with one bit for each.
import ./frame { Id, id_count }
import ./nodes { first, has, only }

const word_bits = 64
const word_count = id_count / word_bits

// It has no words until it's first used, so a bus without readings stays quick to make and copy.
pub type IdSet { words: List<u64> = [] } where words.size == 0 or words.size == word_count

pub fn IdSet.new() -> IdSet {
  claim every id: Id { not result.has(id) }

  IdSet {}
}

pub fn IdSet.has(self, id: Id) -> Bool {
  not @words.is_empty() and has(@words[id / word_bits], id % word_bits)
}

pub fn IdSet.add(edit self, id: Id) {
  claim every other: Id { @has(other) == (other == id or (old self).has(other)) }

  if @words.is_empty() { @words = List.filled(word_count, u64(0)) }
  @words[id / word_bits] |= only(id % word_bits)
}

pub fn IdSet.remove(edit self, id: Id) {
  claim every other: Id { @has(other) == (other != id and (old self).has(other)) }

  if @has(id) { @words[id / word_bits] &= ~only(id % word_bits) }
}

pub fn IdSet.lowest(self) -> Id? {
  claim if result is some(id) { @has(id) }
  claim every other: Id {
    if @has(other) { result is some(id) and id <= other }
  }

  for at, word in @words {
    if word != 0 { return at * word_bits + first(word) }
  }

  none
}
