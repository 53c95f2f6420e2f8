// Lemmas about which tiles fit, and what cutting keeps.
part of alphabet

spec fn Alphabet.has_no_plain_fit(self, text: [Char], longer_than: Int) -> Bool {
  every letter in 0..@keys.size {
    not (@key(letter).is_prefix_of(text) and @fits(letter, text))
      or @key(letter).size <= longer_than
  }
}

spec fn Alphabet.passes_marks(self, letter: Int, text: [Char]) -> Bool {
  marks.left_by(@key(letter), text) is not none and not @key(letter).is_prefix_of(text)
}

proof fn Alphabet.prefixes_pass_nothing(self, text: [Char]) {
  claim every letter in 0..@keys.size {
    if @key(letter).is_prefix_of(text) {
      marks.left_by(@key(letter), text) == some(text[@key(letter).size..])
    }
  } by {
    marks.passes_nothing(@key(letter), text)
  }
}

proof fn Alphabet.prefix_is_as_good(self, letter: Int, text: [Char]) {
  require @key(letter).is_prefix_of(text)

  claim every other in 0..@keys.size {
    if @key(other).size <= @key(letter).size { @is_as_good(letter, other, text) }
  } by {
    marks.prefix_comes_first(@key(letter), @key(other), text)
  }
}

proof fn Alphabet.passing_tiles_are_filed(self, text: [Char]) {
  claim every letter in 0..@keys.size {
    if @passes_marks(letter, text) {
      key = @key(letter)
      stem_size = marks.stem_size(key)
      stem_size < key.size < text.size
        and @by_stem.get(text[..stem_size]) is some(letters)
        and letters.has(u16(letter))
        and every at in stem_size..=key.size { is_mark(text[at]) }
    }
  } by {
    marks.passes_only_marks(@key(letter), text)
  }
}

// A tile that isn't beaten by the best so far is as good as all that that one beats.
proof fn Alphabet.ranks_in_order(self, letter: Int, best: Int, text: [Char]) {
  claim @is_as_good(letter, letter, text) by {
    marks.one_comes_first(@key(letter), @key(letter), text)
  }

  claim every other in 0..@keys.size {
    if @is_as_good(best, other, text) and not @is_as_good(best, letter, text) {
      @is_as_good(letter, other, text)
    }
  } by {
    if @key(letter).size == @key(best).size and @key(best).size == @key(other).size {
      marks.order_is_transitive(@key(letter), @key(best), @key(other), text)
    }
  }
}

proof fn Alphabet.cut_keeps_text(self, text: [Char], letters: [Letter]) {
  claim if @left_uncut(text, letters) is some(left) and left.is_empty() {
    marks.is_same_text(@written(letters), text)
  } by {
    prove every a: Char, b: Char {
      if marks.order_matters(a, b) {
        marks.only(a, b, @written(letters)) == marks.only(a, b, text)
      }
    } by {
      @cut_keeps_order(text, letters, a, b)
    }
  }
}

proof fn Alphabet.cut_keeps_order(self, text: [Char], letters: [Letter], a: Char, b: Char) {
  decreases letters.size
  claim if marks.order_matters(a, b) and @left_uncut(text, letters) is some(left) {
    marks.only(a, b, @written(letters)) + marks.only(a, b, left) == marks.only(a, b, text)
  }

  if marks.order_matters(a, b) and letters.last() is some(last) {
    earlier = letters[..letters.size - 1]
    @cut_keeps_order(text, earlier, a, b)
    if @left_uncut(text, earlier) is some(rest) { marks.keeps_order(@key(last), rest, a, b) }
  }
}
