// Lemmas about sets of letters that make a word.
part of hooks

// Whether the tables have just the words of two letters that come before the given two.
spec fn are_pairs_below(
  graph: Graph,
  pages: Size,
  before: [u32],
  after: [u32],
  end_first: Int,
  end_second: Int,
) -> Bool {
  (every tile in 0..pages * masks.page_size {
    masks.has_right_escapes(set_in(before, pages, tile))
      and masks.has_right_escapes(set_in(after, pages, tile))
  })
    and every first: Code {
      every second: Code {
        if masks.is_letter(first, pages) and masks.is_letter(second, pages) {
          is_done = first < end_first or (first == end_first and second < end_second)
          is_in =
            is_done and graph.after_code(graph.after_code(graph.root, first), second).ends_word()
          masks.holds(set_in(before, pages, second), first) == is_in
            and masks.holds(set_in(after, pages, first), second) == is_in
        }
      }
    }
}

pub proof fn adds_page(set: [u32], page: Int, mask: u32, graph: Graph, node: Node, rest: [u8]) {
  require is_page_of_hooks(mask, page, set, graph, node, rest)
  require every later in page + 1..set.size {
    is_page_of_hooks(set[later], later, set, graph, node, rest)
  }

  spec changed = set.with_item_at(page, mask)
  claim every done in page..set.size {
    is_page_of_hooks(changed[done], done, changed, graph, node, rest)
  }
}

pub proof fn pages_make_hooks(set: [u32], graph: Graph, node: Node, rest: [u8]) {
  require every page, mask in set { is_page_of_hooks(mask, page, set, graph, node, rest) }

  claim are_hooks(set, graph, node, rest)
}

// A letter that no word goes on from starts no pair.
proof fn skips_first(graph: Graph, pages: Size, before: [u32], after: [u32], first: Code) {
  require are_pairs_below(graph, pages, before, after, first, 0)
  require graph.after_code(graph.root, first).digits == 0

  claim are_pairs_below(graph, pages, before, after, first + 1, 0)

  // This is an induction, which is slow to find along with the rest.
  prove every second: Code {
    graph.after_code(graph.after_code(graph.root, first), second) == Node {}
  } by {
    leads_nowhere(graph, graph.after_code(graph.root, first), second)
  }
}

proof fn leads_nowhere(graph: Graph, node: Node, code: Code) {
  require node.digits == 0
  decreases code

  claim graph.after_code(node, code) == Node {}

  if masks.page_of(code) > 0 {
    leads_nowhere(graph, node, masks.escape_to(masks.page_of(code)))
  }
}
