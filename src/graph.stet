// A word list as a graph in which words share their endings as well as their beginnings. A word's
// path has a step for each digit of each letter's code (see masks.stet).
//
// A node is 8 bytes: the mask of the digits that lead out of it, and where its children are. The
// children themselves are side by side, lowest digit first. So one read gives all that a search
// needs about a node, it narrows the digits with one AND, and it finds a child by counting bits.
import ./masks { Code, Digit }
import ./word_list { WordList }

// The link is twice the index of the first child, plus 1 if a word ends here.
pub data Node { digits: u32 = 0, link: u32 = 0 }

// The first node is a dead end, which is where a step that no word takes leads.
pub type Graph { pub readonly nodes: List<Node>, pub readonly root: Node }
  claim @nodes.first() == Node {}

// So many dead ends follow the last node, so that any node's children can be read as a whole page.
const padding = masks.page_size

const node_size = 8
const max_nodes = 1 << 31

pub data TooManyWords {}

TooManyWords is Shown {
  fn text(self) -> Text { "the word graph would take more than 16 GiB" }
}

pub fn Node.ends_word(self) -> Bool { (@link & 1) != 0 }

pub fn Node.first_child(self) -> u32 { @link >> 1 }

pub fn Graph.size_in_bytes(self) -> Size { @nodes.size * node_size }

// Whether a word goes on is too hard to predict, so this doesn't branch on it.
pub inline fn Graph.step(self, node: Node, digit: Digit) -> Node {
  claim result == after_digit(@nodes, node, digit)

  index = Int(node.first_child()) + masks.rank(node.digits, digit)
  @nodes[index * Int(masks.has(node.digits, digit))]
}

pub inline fn Graph.child(self, parent: Node, code: Code) -> Node {
  claim result == @after_code(parent, code)

  var node = parent
  masks.each_digit(code, digit => { node = @step(node, digit) })
  node
}

// Follows the escapes to the node that has a page's digits.
pub inline fn Graph.turn_to(self, node: Node, page: Size) -> Node {
  claim if page == 0 { result == node } else { result == @after_code(node, masks.escape_to(page)) }

  if page == 0 { node } else { @child(node, masks.escape_to(page)) }
}

pub fn Graph.has(self, word: [u8]) -> Bool {
  require word.all(digit => digit < masks.page_size)

  claim result == after_path(@nodes, @root, word).ends_word()

  var node = @root
  for at, digit in word {
    invariant node == after_path(@nodes, @root, word[..at])

    node = @step(node, digit)
  }

  node.ends_word()
}

// Where a step leads, as the top of this file describes it.
pub spec fn after_digit(nodes: [Node], node: Node, digit: Int) -> Node {
  if not (0 <= digit < masks.page_size and masks.has(node.digits, digit)) { return Node {} }
  nodes.get(node.first_child() + masks.rank(node.digits, digit)) else Node {}
}

pub spec fn after_path(nodes: [Node], node: Node, path: [u8]) -> Node {
  last = path.last() else return node
  after_digit(nodes, after_path(nodes, node, path[..path.size - 1]), last)
}

pub spec fn Graph.after_code(self, node: Node, code: Code) -> Node {
  decreases code
  claim result == after_path(@nodes, node, masks.path_of(code))

  page = masks.page_of(code)
  on_page = if page == 0 { node } else { @after_code(node, masks.escape_to(page)) }
  after_digit(@nodes, on_page, masks.digit_of(code))
}

pub proof fn paths_join(nodes: [Node], node: Node, first: [u8], second: [u8]) {
  claim after_path(nodes, node, first + second)
    == after_path(nodes, after_path(nodes, node, first), second)
}

// Takes words in any order, with or without repeats. An empty one is ignored.
pub simd fn Graph.new(words: WordList) -> Graph fails TooManyWords {
  // In sorted order, once a word branches off the one before, no later word can reach the nodes
  // beyond that branch. So they're packed right away, and the whole trie never exists.
  var builder = Builder { slots: List.filled(1 << words.count().bit_width(), u32(0)) }
  words.each_sorted((word, shared) => if not word.is_empty() { builder.add(word, shared) })
  root = builder.close()
  builder.nodes.grow_by(padding, Node {})
  builder.nodes.shrink_to_fit()
  Graph { nodes: take builder.nodes, root }
}

// A node that may still gain children. Those so far are in `children`, from `first` on.
data OpenNode { digits: u32 = 0, ends_word: Bool = false, first: Size = 0 }

type Builder {
  nodes: List<Node> = [Node {}],
  // The nodes that the next word shares with the last, starting with the root.
  path: List<OpenNode> = [OpenNode {}],
  children: List<Node> = [],
  // A hash table of where each set of children starts in `nodes`. An unused slot has 0.
  slots: List<u32>,
}

// The next word shares `shared` digits with this one.
inline fn Builder.add(edit self, word: [u8], shared: Size) fails TooManyWords {
  while @path.size <= shared { @path.push(OpenNode { first: @children.size }) }

  // Past the path, this is the only word.
  depth = @path.size - 1
  if word.size == depth {
    @path[depth].ends_word = true
  } else {
    var node = Node { link: 1 }
    for digit in reverse word[depth + 1..] {
      node = Node { digits: masks.only(digit), link: pack(edit @nodes, edit @slots, [node]) * 2 }
    }

    @adopt(word[depth], node)
  }

  for digit in reverse word[shared..depth] { @adopt(digit, @close()) }
}

inline fn Builder.adopt(edit self, digit: Digit, child: Node) {
  @path[@path.size - 1].digits |= masks.only(digit)
  @children.push(child)
}

inline fn Builder.close(edit self) -> Node fails TooManyWords {
  open = @path.pop() else panic("the path has the root until the end")
  first_child = if open.digits == 0 {
    0
  } else {
    pack(edit @nodes, edit @slots, @children[open.first..])
  }

  @children.truncate(open.first)
  Node { digits: open.digits, link: first_child * 2 + u32(open.ends_word) }
}

// If the table is so crowded that this many slots are taken, the children are written again.
const max_probes = 8

// Returns where these children start in `nodes`, and adds them only if they aren't there yet.
inline fn pack(edit nodes: List<Node>, edit slots: [u32], children: [Node]) -> u32
    fails TooManyWords {
  var hash: u64 = 0
  for child in children {
    hash =
      (hash.rotate_left(23) ^ (u64(child.link) << 32) ^ u64(child.digits)) *% 0x9e37_79b9_7f4a_7c15
  }

  if nodes.size + children.size > max_nodes { fail TooManyWords {} }
  first = u32(nodes.size)
  home = Int(hash.mul_high(u64(slots.size)))
  for edit slot in slots[home..].first_items(max_probes) {
    if slot == 0 {
      slot = first
      break
    }

    if nodes[slot..].starts_with(children) { return slot }
  }

  for child in children { nodes.push(child) }
  first
}

pub proof fn dead_ends_stay_dead(nodes: [Node], path: [u8]) {
  claim after_path(nodes, Node {}, path) == Node {}
}
