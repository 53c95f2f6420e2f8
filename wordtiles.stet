// Lists every legal play in a crossing-word tile game, for any alphabet.
//
// Make an Alphabet, a Lexicon of its words and a Layout, and from those a Board. Then
// `board.plays("CH A T ?")` lists the plays for a rack. A Game adds the bag, the racks and the
// turns, from the deal to the final score. README.md has examples.

pub module

import ./src/alphabet
import ./src/board
import ./src/game
import ./src/graph
import ./src/layout
import ./src/lexicon
import ./src/rack
import ./src/rules

pub type Alphabet = alphabet.Alphabet
pub type AlphabetError = alphabet.AlphabetError
pub type Unspellable = alphabet.Unspellable

pub type Lexicon = lexicon.Lexicon
pub type TooManyWords = graph.TooManyWords

pub type Layout = layout.Layout
pub type LayoutError = layout.LayoutError
pub type Side = layout.Side
pub type Bonus = layout.Bonus
pub type Square = layout.Square
pub type Direction = layout.Direction

pub type Rules = rules.Rules
pub type RackSize = rules.RackSize

pub type Board = board.Board
pub type BoardError = board.BoardError
pub type Placement = board.Placement

pub type Play = board.Play
pub type IllegalPlay = board.IllegalPlay
pub type RackError = rack.RackError

pub type Game = game.Game
pub type StartError = game.StartError
pub type Turn = game.Turn
pub type TurnKind = game.TurnKind
pub type TurnError = game.TurnError
pub type LoadError = game.LoadError
