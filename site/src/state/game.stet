// The puzzle that's being played.
import ../puzzles/tale
import ../rules/sheet { Sheet }

pub var sheet = Sheet(tale.chapters[0].forest)

pub live board = @sheet.board
pub live forest = @board.forest
