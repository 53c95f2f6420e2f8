// Lists every legal play in a crossing-word tile game, for any alphabet.

pub module

import ./src/alphabet

pub type Alphabet = alphabet.Alphabet
pub type AlphabetError = alphabet.AlphabetError
pub type Unspellable = alphabet.Unspellable
