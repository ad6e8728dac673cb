// Puts a hint into words: first a question that points the way, and then the answer and why.
import ../art/animals { species_at }
import ../rules/grid { Cell, Heading, Pair }
import ../solver/deduce { Rejection, Step }
import ../solver/hint { Hint }
import ../solver/outlook { Objection }

// The board rings `subject` with the question, and `evidence` too with the answer.
pub data Advice {
  question: Text,
  subject: Cell?,
  answer: Text,
  reasons: List<Text> = [],
  evidence: List<Cell>,
  pair: Pair? = none,
}

pub fn advice_for(hint: Hint) -> Advice {
  match hint {
    :wrong_pair(pair) =>
      mistake(pair.fox, "No fox at {pair.fox.name()} is heading {pair.heading.name}.")
    :wrong_note(cell, :fox) =>
      mistake(cell, "There's no fox at {cell.name()}, so that note is wrong.")
    :wrong_note(cell, :no_fox) =>
      mistake(cell, "There is a fox at {cell.name()}, so that note is wrong.")
    :step(step) => explain(step)
  }
}

fn mistake(cell: Cell, take answer: Text) -> Advice {
  Advice { question: "Something on the board is wrong.", subject: none, answer, evidence: [cell] }
}

fn explain(step: Step) -> Advice {
  match step {
    :only_heading(pair, rejected) => Advice {
      question: "Which way can the fox at {pair.fox.name()} be heading?",
      subject: pair.fox,
      answer: "The fox at {pair.fox.name()} is heading {pair.heading.name}.",
      reasons: against_headings(rejected, out_of: Heading.all.size - 1),
      evidence: objectors(rejected),
      pair,
    }
    :only_fright(pair, witness, rejected) => Advice {
      question: "What could {animal(witness)} have run from?",
      subject: witness,
      answer: "A fox at {pair.fox.name()}, heading {pair.heading.name}, made {animal(witness)} run.",
      reasons: against_frights(witness, rejected),
      evidence: objectors(rejected),
      pair,
    }
    :must_be_fox(cell, objection) => Advice {
      question: "Where could {animal(objection.cell)} have seen a fox?",
      subject: objection.cell,
      answer: "There's a fox at {cell.name()}.",
      reasons: ["Without one, {consequence(objection)}."],
      evidence: [cell],
    }
    :cannot_be_fox(cell, rejected) => Advice {
      question: "Could a fox stand at {cell.name()}? Try him each way.",
      subject: cell,
      answer: "There's no fox at {cell.name()}.",
      reasons: against_headings(rejected, out_of: Heading.all.size),
      evidence: objectors(rejected),
    }
  }
}

// The headings that nobody objected to were never tried, since the tiger wouldn't fit.
fn against_headings(rejected: [Rejection], out_of: Int) -> List<Text> {
  var reasons =
    rejected.map(it => "If he headed {it.pair.heading.name}, {consequence(it.objection)}.")
  if rejected.size < out_of { reasons.push("Any other way, his tiger has no room.") }
  reasons
}

fn against_frights(witness: Cell, rejected: [Rejection]) -> List<Text> {
  var reasons =
    rejected.map(it => "If the fox came from {it.pair.fox.name()}, {consequence(it.objection)}.")
  reasons.push("There's no other place left for a pair that {animal(witness)} would see coming.")
  reasons
}

fn objectors(rejected: [Rejection]) -> List<Cell> { rejected.map(it => it.objection.cell) }

fn animal(cell: Cell) -> Text { "the {species_at(cell).name} at {cell.name()}" }

fn consequence(objection: Objection) -> Text {
  who = animal(objection.cell)
  match objection.fault {
    :sees_too_many => "{who} would see a fox too many"
    :sees_too_few => "{who} would see too few foxes"
    :too_few_unless_it_runs => "{who} couldn't see enough foxes and stay calm"
    :foxes_run_out => "too few foxes would be left for {who} to see"
    :would_run => "{who} would have run"
    :would_stay => "{who} would have stayed calm, or else seen too many foxes"
    :no_escort => "the fox at {objection.cell.name()} would have no room for a tiger"
  }
}
