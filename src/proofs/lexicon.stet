// Lemmas about walking along a word.
part of lexicon

internal proof fn Lexicon.passes_first(self, first: Letter, rest: [Letter]) {
  decreases rest.size

  claim every node: Node {
    @after(node, [first] + rest) == @after(@graph.after_code(node, @codes.code_of(first)), rest)
  }

  if rest.size > 0 { @passes_first(first, rest[..rest.size - 1]) }
}

internal proof fn Lexicon.passes_both(self, node: Node, first: [Letter], second: [Letter]) {
  decreases second.size

  claim @after(node, first + second) == @after(@after(node, first), second)

  if second.size > 0 { @passes_both(node, first, second[..second.size - 1]) }
}

spec fn Lexicon.can_finish(self, reading: Reading) -> Bool {
  @leads_to_word(reading.node, reading.rest.chars())
}

// Whether the text starts with this tile, and the rest of it leads on to a word.
spec fn Lexicon.leads_through(self, node: Node, letter: Letter, text: [Char]) -> Bool {
  letter < @alphabet.symbols.size
    and marks.left_by(@alphabet.key(letter), text) is some(left)
    and @leads_to_word(@graph.after_code(node, @codes.code_of(letter)), left)
}

proof fn Lexicon.leads_by_first_tile(self, node: Node, text: [Char]) {
  claim @leads_to_word(node, text)
    == ((text.is_empty() and node.ends_word())
      or any letter: Letter { @leads_through(node, letter, text) })

  if text.is_empty() and node.ends_word() { @leads_by(node, Tiles { letters: [] }, text) }
  prove every tiles: Tiles {
    if @after(node, tiles.letters).ends_word()
        and @alphabet.makes(tiles.letters, text)
        and tiles.letters.size > 0 {
      @leads_through(node, tiles.letters[0], text)
    }
  } by {
    first = tiles.letters[0]
    rest = tiles.letters[1..]
    @passes_first(first, rest)
  }

  prove every letter: Letter {
    if @leads_through(node, letter, text) { @leads_to_word(node, text) }
  } by {
    if marks.left_by(@alphabet.key(letter), text) is some(left) {
      next = @graph.after_code(node, @codes.code_of(letter))
      prove every tiles: Tiles {
        if @after(next, tiles.letters).ends_word() and @alphabet.makes(tiles.letters, left) {
          @leads_to_word(node, text)
        }
      } by {
        @passes_first(letter, tiles.letters)
        @leads_by(node, Tiles { letters: [letter] + tiles.letters }, text)
      }
    }
  }
}

proof fn Lexicon.leads_by(self, node: Node, tiles: Tiles, text: [Char]) {
  require @after(node, tiles.letters).ends_word(), @alphabet.makes(tiles.letters, text)

  claim @leads_to_word(node, text)
}

proof fn Lexicon.dead_end_leads_nowhere(self, text: [Char]) {
  claim not @leads_to_word(Node {}, text)

  prove every tiles: Tiles { @after(Node {}, tiles.letters) == Node {} } by {
    graph.dead_ends_stay_dead(@graph.nodes, @codes.path_of(tiles.letters))
  }
}

proof fn Lexicon.dead_ends_lead_nowhere(self, node: Node, text: [Char]) {
  claim every letter: Letter {
    if @leads_through(node, letter, text) {
      @graph.after_code(node, @codes.code_of(letter)) != Node {}
    }
  } by {
    if marks.left_by(@alphabet.key(letter), text) is some(left) { @dead_end_leads_nowhere(left) }
  }
}
