// Ranks the free pallets of an article, going by the record, so that picks.stet can reserve the
// best. Nothing here is saved.
import ./layout { Slot }
import ./pallet { Article, Goods, Label }
import ./record { Entry, Record }

data Candidate {
  label: Label,
  goods: Goods,
  blocker: Label?,  // The pallet that's in front of it, if that has no order.
  is_in_front: Bool,
}

// The free pallets of some articles. One article may fill the aisle, so the record is read once,
// and not again for each pallet that's chosen.
pub type FreePallets { candidates: List<Candidate> }

pub fn FreePallets.new(record: Record, articles: Set<Article>) -> FreePallets {
  claim result.are_true_of(record)

  var free = FreePallets { candidates: [] }
  for article in articles { free.add(record, article) }
  free
}

fn FreePallets.add(edit self, record: Record, article: Article) {
  claim every label: Label {
    every goods: Goods {
      @has(label, goods)
        == (old @has(label, goods) or (record.offers(label, goods) and goods.article == article))
    }
  }

  entries = record.free_entries(article)
  @candidates.append(entries.filter_map(((label, entry)) => candidate_for(record, label, entry)))
}

fn candidate_for(record: Record, label: Label, entry: Entry) -> Candidate? {
  Candidate {
    label,
    goods: try entry.goods,
    blocker: blocker_of(record, entry),
    is_in_front: entry.place is :slot(Slot { depth: :front, .. }),
  }
}

fn blocker_of(record: Record, entry: Entry) -> Label? {
  :slot(slot) = entry.place else return none
  if slot.depth is :front { return none }
  front = try record.at(slot.front())
  if front.order is none { front.pallet.label } else { none }
}

// Returns the article's best pallet, which the caller has to give an order.
pub fn FreePallets.take_best(edit self, article: Article) -> Label? {
  // It's of the article's oldest lot, and there's one as long as the article has any.
  claim if result is some(label) {
    any goods: Goods {
      old @has(label, goods) and goods.article == article and every other: Label {
        every theirs: Goods {
          if old @has(other, theirs) and theirs.article == article { theirs.lot >= goods.lot }
        }
      }
    }
  } else {
    every label: Label {
      every goods: Goods { not (old @has(label, goods) and goods.article == article) }
    }
  }

  // No other is taken.
  claim every label: Label {
    every goods: Goods {
      @has(label, goods) == (old @has(label, goods) and result != label)
    }
  }

  best = copy try @candidates.min_by(candidate => rank(candidate, article))
  if best.goods.article != article { return none }

  @candidates.retain(candidate => candidate.label != best.label)
  for edit candidate in @candidates {
    if candidate.blocker == best.label { candidate.blocker = none }
  }

  best.label
}

// Each part only breaks the ties of those before it.
fn rank(candidate: Candidate, wanted: Article) -> (Bool, Int, Bool, Bool, Int) {
  (
    candidate.goods.article != wanted,
    candidate.goods.lot,
    candidate.blocker is not none,
    candidate.is_in_front,
    candidate.label,
  )
}

// ## For claims

pub spec fn FreePallets.has(self, label: Label, goods: Goods) -> Bool {
  any candidate in @candidates { candidate.label == label and candidate.goods == goods }
}

// Whether these pallets are all free, and include every free one of their articles.
pub spec fn FreePallets.are_true_of(self, record: Record) -> Bool {
  every label: Label {
    every goods: Goods {
      if @has(label, goods) {
        record.offers(label, goods) and every other: Label {
          every theirs: Goods {
            if record.offers(other, theirs) and theirs.article == goods.article {
              @has(other, theirs)
            }
          }
        }
      }
    }
  }
}
