// Lemmas about walking along a word.
part of lexicon

internal proof fn Lexicon.passes_first(self, first: Letter, rest: [Letter]) {
  decreases rest.size

  claim every node: Node {
    @after(node, [first] + rest) == @after(@graph.after_code(node, @codes.code_of(first)), rest)
  }

  if rest.size > 0 { @passes_first(first, rest[..rest.size - 1]) }
}

internal proof fn Lexicon.passes_both(self, node: Node, first: [Letter], second: [Letter]) {
  decreases second.size

  claim @after(node, first + second) == @after(@after(node, first), second)

  if second.size > 0 { @passes_both(node, first, second[..second.size - 1]) }
}
