// A word list as the smallest graph that spells it, packed into bytes. Words share their endings as
// well as their beginnings.
//
// A node is one block for each page that has a letter leading out of it, in order of page. A node
// with no such letters has one empty block. A block is laid out as:
//
//     8 bytes          the mask of its letters
//     2 bytes          its page * 4, + 2 if it's the node's last block, + 1 if a word ends here
//     4 bytes each     the node that each letter leads to, lowest letter first
//
// So a search narrows a node's letters with one AND, and finds a child by counting bits.
import ./alphabet { Letter }
import ./masks { Bit, Page }

const flags_offset = 8
const children_offset = 10
const child_size = 4

const ends_word_flag: u16 = 1
const last_block_flag: u16 = 2
const page_shift = 2

// The offset of a node's first block.
pub type Node = u32

pub type Graph { bytes: List<u8>, pub readonly root: Node }

pub type Block { offset: u32, pub readonly letters: u64, flags: u16 }

pub data TooManyWords {}

TooManyWords is Shown {
  fn text(self) -> Text { "the word graph would take more than 4 GiB" }
}

pub fn Graph.size_in_bytes(self) -> Size { @bytes.size }

pub fn Graph.first_block(self, node: Node) -> Block {
  at = Int(node)
  Block { offset: node, letters: @bytes.load_le64(at), flags: @bytes.load_le16(at + flags_offset) }
}

pub fn Graph.next_block(self, block: Block) -> Block? {
  if (block.flags & last_block_flag) != 0 { return none }
  @first_block(u32(block.child_offset(block.letters.count_ones())))
}

pub fn Graph.prefetch(self, node: Node) { @bytes.prefetch(node) }

pub fn Block.page(self) -> Page { Int(@flags >> page_shift) }

pub fn Block.ends_word(self) -> Bool { (@flags & ends_word_flag) != 0 }

fn Block.child_offset(self, index: Int) -> Int {
  Int(@offset) + children_offset + index * child_size
}

// Follows a letter that the block is known to have.
pub fn Graph.child_at(self, block: Block, bit: Bit) -> Node {
  @bytes.load_le32(block.child_offset(masks.rank(block.letters, bit)))
}

pub fn Graph.child(self, node: Node, letter: Letter) -> Node? {
  var block = @first_block(node)
  while block.page() != masks.page_of(letter) { block = try @next_block(block) }
  bit = masks.bit_of(letter)
  if masks.has(block.letters, bit) { @child_at(block, bit) } else { none }
}

pub fn Graph.ends_word(self, node: Node) -> Bool { @first_block(node).ends_word() }

pub fn Graph.has(self, word: [Letter]) -> Bool {
  var node = @root
  for letter in word { node = @child(node, letter) else return false }
  @ends_word(node)
}

// Takes words in any order, with or without repeats.
pub fn Graph.new(take words: List<List<Letter>>) -> Graph fails TooManyWords {
  words.sort()

  // In sorted order, once a word branches off the one before, no later word can reach the nodes
  // beyond that branch. So they're packed right away, and the whole trie never exists.
  var builder = Builder {}, previous: [Letter] = []
  for word in words {
    shared_size = shared_prefix_size(previous, word)
    builder.pack_down_to(shared_size, previous)
    builder.path.grow_to(word.size + 1, OpenNode {})
    builder.path[word.size].ends_word = true
    previous = word
  }

  builder.pack_down_to(0, previous)
  root = builder.pack_last()
  Graph { bytes: take builder.bytes, root }
}

fn shared_prefix_size(a: [Letter], b: [Letter]) -> Size {
  limit = min(a.size, b.size)
  for at in 0..limit {
    if a[at] != b[at] { return at }
  }

  limit
}

data Edge { letter: Letter, child: Node }

// A node that may still gain edges.
data OpenNode { ends_word: Bool = false, edges: List<Edge> = [] }

type Builder {
  bytes: List<u8> = [],
  // The nodes along the latest word, starting with the root.
  path: List<OpenNode> = [OpenNode {}],
  packed: Map<OpenNode, Node> = Map(),
}

// Packs the nodes that lie beyond the word's first `depth` letters.
fn Builder.pack_down_to(edit self, depth: Size, word: [Letter]) {
  for at in reverse depth..word.size {
    child = @pack_last()
    @path[at].edges.push(Edge { letter: word[at], child })
  }
}

// Two nodes with the same edges spell the same endings, so only the first is written.
fn Builder.pack_last(edit self) -> Node {
  open = @path.pop() else panic("the path has a node for each letter, and the root")
  if @packed.get(open) is some(node) { return node }

  node = u32(@bytes.size)
  write_node(edit @bytes, open)
  if u32.of(@bytes.size) is none { fail TooManyWords {} }
  @packed[open] = node
  node
}

fn write_node(edit bytes: List<u8>, node: OpenNode) {
  word_flag: u16 = if node.ends_word { ends_word_flag } else { 0 }
  if node.edges.is_empty() { write_block(edit bytes, [], word_flag | last_block_flag) }

  var written = 0
  for edges in node.edges.chunks_by(edge => masks.page_of(edge.letter)) {
    written += edges.size
    last_flag: u16 = if written == node.edges.size { last_block_flag } else { 0 }
    page = u16(masks.page_of(edges[0].letter))
    write_block(edit bytes, edges, (page << page_shift) | last_flag | word_flag)
  }
}

fn write_block(edit bytes: List<u8>, edges: [Edge], flags: u16) {
  var letters: u64 = 0
  for edge in edges { letters |= masks.only(masks.bit_of(edge.letter)) }
  bytes.put_le64(letters)
  bytes.put_le16(flags)
  for edge in edges { bytes.put_le32(edge.child) }
}
