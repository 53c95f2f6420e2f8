// Lists every legal play in a crossing-word tile game, for any alphabet.

pub module

import ./src/alphabet
import ./src/graph
import ./src/lexicon

pub type Alphabet = alphabet.Alphabet
pub type AlphabetError = alphabet.AlphabetError
pub type Unspellable = alphabet.Unspellable

pub type Lexicon = lexicon.Lexicon
pub type TooManyWords = graph.TooManyWords
