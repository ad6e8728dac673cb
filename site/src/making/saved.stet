// The draft as it's kept in the browser. It has no reports, since those follow from the rest.
import json { Json }
import ../rules/board { Board }
import ../rules/forest { Forest }
import ../rules/grid { Cell, Pair }
import ./draft { Draft, DraftSide, Fixture, most_pairs, unheard_tile }
import ./name { Name }

pub type SavedDraft {
  side: DraftSide,
  trees: List<Cell>,
  witnesses: List<Cell>,
  pairs: List<Pair>,
  pub readonly name: Name? = none,
}

pub SavedDraft is Json

pub fn SavedDraft.of(draft: Draft, name: Name? = none) -> SavedDraft {
  claim result.name == name

  cells = draft.board.forest.cells()
  SavedDraft {
    side: draft.side(),
    trees: cells.filter(cell => draft.fixture(cell) == :tree),
    witnesses: cells.filter(cell => draft.fixture(cell) == :witness),
    pairs: draft.board.pairs,
    name,
  }
}

// A save that breaks a rule can't be read, any more than one that isn't JSON.
pub fn SavedDraft.read(text: Str) -> SavedDraft? {
  saved = json.decode_strict<SavedDraft>(text) catch _ { return none }
  if saved.draft() is none { none } else { saved }
}

pub fn SavedDraft.draft(self) -> Draft? {
  var forest = Forest(@side, most_pairs)
  if not plant(edit forest, @trees, :tree) or not plant(edit forest, @witnesses, :witness) {
    return none
  }

  var layout = Board(forest)
  for pair in @pairs {
    layout.add(pair) catch _ { return none }
  }

  Draft.heard(layout)
}

// Returns false if one of the squares isn't grass.
fn plant(edit forest: Forest, cells: [Cell], fixture: Fixture) -> Bool {
  claim forest.side == old forest.side and forest.pair_count == old forest.pair_count

  for cell in cells {
    if not forest.is_grass(cell) { return false }
    forest.set(cell, unheard_tile(fixture))
  }

  true
}
