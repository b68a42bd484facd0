// Finds things by their names.

import ./problem { Name, Noun, Problem }

// A list of names, no two of which are the same.
pub type Names { noun: Noun, pub readonly list: List<Text>, positions: Map<Text, Size> }
  claim every name, position in @positions { position < @list.size and @list[position] == name }
  claim every position, name in @list { @positions.get(name) == position }

pub fn Names.new(noun: Noun, take list: List<Text>) -> Names fails Problem {
  claim if succeeds { result.list == list }

  var positions = Map<Text, Size>()
  for position, name in list {
    if positions.has(name) { fail :duplicate(Name { noun, text: name }) }
    positions[name] = position
  }

  Names { noun, list, positions }
}

// Returns a name's position in the list.
pub fn Names.find(self, name: Str) -> Size fails Problem {
  claim succeeds == @list.has(name)
  claim if succeeds { result < @list.size and @list[result] == name }
  claim if succeeds { @list.find(name) == result }
  claim if succeeds {
    every position, other in @list {
      if other == name { position == result }
    }
  }

  @positions.get(name) else fail :unknown(Name { noun: @noun, text: name })
}
