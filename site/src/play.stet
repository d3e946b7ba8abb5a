// The game that's being played.
import ./rules/board { Board }
import ./rules/farm { Field }

pub var field = Field.season(:paddock)
pub var board = Board(@field.puzzle().clues)
