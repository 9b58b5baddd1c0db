// Chooses the pallets for a pick, going by the record.
import ./layout { Slot }
import ./pallet { Article, Goods, Label }
import ./record { Entry, Record }

data Candidate {
  label: Label,
  goods: Goods,
  blocker: Label?,  // The pallet that's in front of it, if that has no order.
  is_in_front: Bool,
}

// The free pallets of some articles. One article may fill the aisle, so the record is read once,
// and not again for each pallet that's chosen.
pub type Choices { candidates: List<Candidate> }

pub fn Choices.new(stock: Record, articles: Set<Article>) -> Choices {
  var candidates = List<Candidate>()
  for article in articles {
    for entry in stock.free_pallets(article) {
      if entry.goods is some(goods) { candidates.push(candidate_for(stock, entry, goods)) }
    }
  }

  Choices { candidates }
}

fn candidate_for(stock: Record, entry: Entry, goods: Goods) -> Candidate {
  Candidate {
    label: entry.pallet.label,
    goods,
    blocker: blocker_of(stock, entry),
    is_in_front: entry.place is :slot(Slot { depth: :front, .. }),
  }
}

fn blocker_of(stock: Record, entry: Entry) -> Label? {
  :slot(slot) = entry.place else return none
  if slot.depth is :front { return none }
  front = try stock.at(Slot { ..slot, depth: :front })
  if front.order is none { front.pallet.label } else { none }
}

// Returns the article's best pallet, which the caller has to give an order.
pub fn Choices.take_best(edit self, article: Article) -> Label? {
  best = copy try @candidates.min_by(candidate => rank(candidate, article))
  if best.goods.article != article { return none }

  @candidates.retain(candidate => candidate.label != best.label)
  for edit candidate in @candidates {
    if candidate.blocker == best.label { candidate.blocker = none }
  }

  best.label
}

// Each part only breaks the ties of those before it.
fn rank(candidate: Candidate, wanted: Article) -> (Bool, Int, Bool, Bool, Int) {
  (
    candidate.goods.article != wanted,
    candidate.goods.lot,
    candidate.blocker is not none,
    candidate.is_in_front,
    candidate.label,
  )
}
