// Gathers each shearer's three marks on a card. Nothing here can open the draw, so a card has a pen
// only if src/access.stet passes it in.
import ./standings { Card }
import ./state { Entry, State }

pub fn all_cards(db: State, contest_id: Str, pens: Map<Text, Int>) -> List<Card> {
  proved require is_the_draw(db, contest_id, pens)

  // Each entry has just one card, which has that shearer's marks and nobody else's.
  claim every card in result { is_as_recorded(db, contest_id, card) }
  claim every j in 0..result.size {
    every i in 0..j { result[i].entry_id != result[j].entry_id }
  }

  claim every id: Text {
    if db.entries.row((contest_id, id)) is not none {
      any card in result { card.entry_id == id }
    }
  }

  entries = db.entries.all().under(contest_id).to_list()
  entries.map(((key, entry)) => card_of(db, contest_id, key.1, entry, pens.get(key.1)))
}

pub fn card_of(db: State, contest_id: Str, entry_id: Str, entry: Entry, pen: Int?) -> Card {
  Card {
    entry_id,
    name: entry.name,
    pen,
    is_withdrawn: entry.is_withdrawn,
    timing: db.timings.get((contest_id, entry_id))?.timing,
    board_faults: db.board_faults.get((contest_id, entry_id)),
    pen_faults: if pen is some(number) { db.pen_faults.get((contest_id, number)) } else { none },
  }
}

// Whether a card is right, apart from its pen.
pub spec fn has_own_marks(db: State, contest_id: Str, card: Card) -> Bool {
  entry = db.entries.row((contest_id, card.entry_id)) else return false
  card.name == entry.name
    and card.is_withdrawn == entry.is_withdrawn
    and card.timing == db.timings.row((contest_id, card.entry_id))?.timing
    and card.board_faults == db.board_faults.row((contest_id, card.entry_id))
}

spec fn is_as_recorded(db: State, contest_id: Str, card: Card) -> Bool {
  has_own_marks(db, contest_id, card) and match card.pen {
    some(number) => db.is_pen_of(contest_id, number, card.entry_id)
      and card.pen_faults == db.pen_faults.row((contest_id, number))
    none => card.pen_faults is none
      and every number: Int { not db.is_pen_of(contest_id, number, card.entry_id) }
  }
}

// Whether `pens` has each entry's pen number, and nothing else.
spec fn is_the_draw(db: State, contest_id: Str, pens: Map<Text, Int>) -> Bool {
  are_as_drawn = every id, number in pens { db.is_pen_of(contest_id, number, id) }
  are_as_drawn and every id: Text, number: Int {
    if db.is_pen_of(contest_id, number, id) { pens.has(id) }
  }
}
