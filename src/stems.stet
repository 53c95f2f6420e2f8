// A stem is a prefix that's spelled from the rack alone. The stems are the same at every anchor, so
// they're spelled once, and indexed by what an anchor knows.
import ./alphabet { Letter }
import ./codes { Codes }
import ./graph { Graph, Node }
import ./masks
import ./prefixes { Letters, Prefix, Prefixes }
import ./rack { Hand }
import ./rules { max_rack_size }

// A stem of `size` tiles that can be followed by `letter`, which leads to `node`.
pub data Lead { stem: u32, node: Node, letter: Letter, size: u8 }

// A stem that's a whole word, of two tiles or more.
pub data Word { hand: Hand, letters: Letters }

// One letter of a word, which has so many tiles before and after it.
pub data Hook { word: u32, before: u8, after: u8 }

// The leads and the hooks have a list for each bit of a mask, which a large alphabet's letters
// share.
pub type Stems {
  // Each list has the shortest stems first.
  pub readonly leads: List<List<Lead>> = List.filled(masks.page_size, List<Lead>()),
  pub readonly words: List<Word> = [],
  // Each list is in order of `before`.
  pub readonly hooks: List<List<Hook>> = List.filled(masks.page_size, List<Hook>()),
}

// Adds the stems to `prefixes`, which has to hold just the empty prefix. Leads are kept only for
// `lead_letters`, which has a mask for each page.
pub simd fn Stems.grow(
  edit prefixes: Prefixes,
  graph: Graph,
  codes: Codes,
  max_size: Int,
  lead_letters: [u32],
) -> Stems {
  anything = List.filled(lead_letters.size, masks.every_code)
  var stems = Stems {}, batch: Size = 0
  for size in 1..=max_size {
    batch = prefixes.draw(batch, anything)
    for index in batch..prefixes.all.size {
      stem = prefixes.all[index]
      stems.add_leads(graph, codes, stem, index, lead_letters)
      if size >= 2 and stem.node.ends_word() {
        stems.words.push(Word { hand: stem.hand, letters: prefixes.letters(index) })
      }
    }
  }

  stems.add_hooks(codes)
  stems
}

inline fn Stems.add_leads(
  edit self,
  graph: Graph,
  codes: Codes,
  stem: Prefix,
  index: Size,
  wanted: [u32],
) {
  for page in 0..codes.pages {
    node = graph.turn_to(stem.node, page)
    var letters = node.digits & wanted[page]
    while masks.pop_lowest(edit letters) is some(bit) {
      letter = codes.letters[masks.code_at(page, bit)]
      @leads[bit].push(Lead {
        stem: u32(index),
        node: graph.step(node, bit),
        letter,
        size: stem.hand.drawn,
      })
    }
  }
}

// The words are in order of size.
fn Stems.add_hooks(edit self, codes: Codes) {
  for before in 0..max_rack_size {
    for index in @words.partition_point(word => Int(word.hand.drawn) <= before)..@words.size {
      bit = masks.digit_of(codes.by_letter[@words[index].letters[before]])
      after = @words[index].hand.drawn - u8(before) - 1
      @hooks[bit].push(Hook { word: u32(index), before: u8(before), after })
    }
  }
}
