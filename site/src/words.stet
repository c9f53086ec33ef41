// How the game puts things into words.
import ./rules/piece { Piece }

pub fn dollars(amount: Int) -> Text { "${amount.with_commas()}" }

pub fn length_of(piece: Piece) -> Text { "{piece.meters().to_fixed(1)} m" }
