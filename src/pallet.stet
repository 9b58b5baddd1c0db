// A pallet, as the caller describes it. Each range is what its field in a message can hold.

pub type Label = Int where 1 <= it <= 99_999_999
pub type Weight = Int where 1 <= it <= 9_999  // in kilograms
pub type Height = Int where 1 <= it <= 9_999  // in millimeters

// How often the goods are asked for, with the fastest first.
pub table Demand | letter: Str {
  fast           | "A"
  medium         | "B"
  slow           | "C"
}

pub data Pallet { label: Label, weight: Weight, height: Height, demand: Demand }

pub type Article = Int where 1 <= it <= 99_999_999
pub type Lot = Int where 0 <= it <= 99_999_999  // A lower one is older.

// What a pallet carries. The crane can't see that, so only the record has it.
pub data Goods { article: Article, lot: Lot }
