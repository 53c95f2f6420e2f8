// Gives each letter its code. The commonest letters get the first page, so that most steps through
// the word graph need no escape.
import ./alphabet { Alphabet, Letter, Unspellable }
import ./masks { Code }

// Only speed depends on the order, so a sample of the words is enough.
const sample_size = 1000

pub type Codes {
  pub readonly pages: Size,
  pub readonly by_letter: List<Code>,
  // For each code of each page, its letter in the low half and its points in the high half. An
  // escape or an unused code has 0.
  pub readonly faces: List<u32>,
}
  claim 1 <= @pages <= 4096 and @faces.size == @pages * masks.page_size
  claim every letter, code in @by_letter {
    masks.is_letter(code, @pages) and (@faces[code] & 0xffff) == letter
  }
  claim @pages - 1 + @by_letter.size <= @faces.size
  claim every code in @pages - 1..@pages - 1 + @by_letter.size {
    @by_letter.get(@faces[code] & 0xffff) == u32(code)
  }

pub fn Codes.new(alphabet: Alphabet, words: [Str]) -> Codes {
  claim result.by_letter.size == alphabet.symbols.size
  claim every letter, code in result.by_letter {
    result.faces[code] >> 16 == alphabet.points[letter]
  }

  size = alphabet.symbols.size
  pages = masks.page_count(size)
  var ranked = List.filled_by(size, letter => u16(letter))
  if pages > 1 {
    counts = count_letters(alphabet, words)
    ranked.sort_by(letter => -counts[letter])
  }

  var by_letter = List.filled(size, u32(0)), faces = List.filled(pages * masks.page_size, u32(0))

  for rank, letter in ranked {
    invariant every done in 0..rank {
      by_letter[ranked[done]] == pages - 1 + done
        and (faces[pages - 1 + done] & 0xffff) == ranked[done]
    }

    code = pages - 1 + rank
    by_letter[letter] = u32(code)
    faces[code] = (u32(alphabet.points[letter]) << 16) | u32(letter)
  }

  Codes { pages, by_letter, faces }
}

fn count_letters(alphabet: Alphabet, words: [Str]) -> List<Int> {
  var counts = List.filled(alphabet.symbols.size, 0)
  taken = min(sample_size, words.size)
  for n in 0..taken {
    letters = alphabet.spell(words[n * words.size / taken]) catch Unspellable(_) { continue }
    for letter in letters { counts[letter] += 1 }
  }

  counts
}

// The path through the word graph that spells these letters.
pub fn Codes.digits(self, letters: [Letter]) -> List<u8> {
  claim result == @path_of(letters)

  var digits = List<u8>()
  digits.reserve(letters.size * 4)
  for at, letter in letters {
    invariant digits == @path_of(letters[..at])

    masks.each_digit(@by_letter[letter], digit => digits.push(u8(digit)))
  }

  digits
}

pub spec fn Codes.code_of(self, letter: Letter) -> Code { @by_letter.get(letter) else 0 }

pub spec fn Codes.path_of(self, letters: [Letter]) -> [u8] {
  letters.flat_map(letter => masks.path_of(@code_of(letter)))
}

pub spec fn Codes.letter_of(self, code: Code) -> Letter { u16((@faces.get(code) else 0) & 0xffff) }

// Whether some letter has this code.
pub spec fn Codes.is_in_use(self, code: Int) -> Bool {
  @pages - 1 <= code < @pages - 1 + @by_letter.size
}

// Which of a page's digits are letters.
pub fn Codes.letters_on(self, page: Size) -> u32 {
  claim every digit in 0..masks.page_size {
    masks.has(result, digit) == @is_in_use(page * masks.page_size + digit)
  }

  masks.codes_below(@pages - 1 + @by_letter.size, page) & ~masks.escapes(page, @pages)
}
