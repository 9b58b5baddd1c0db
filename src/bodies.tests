// How tests spell the body of a message, which is all of it but the number and the padding. This
// follows README.md, and shares no code with wire.stet.
import ./layout { BayId, Slot }
import ./pallet { Goods, Pallet }

// The usual test pallet: 500 kg, 1000 mm and of demand A.
pub fn store_of(label: Int, goods: Goods? = none, weight: Int = 500, height: Int = 1000) -> Text {
  store_body(Pallet { label, weight, height, demand: :fast }, goods)
}

pub fn store_body(pallet: Pallet, goods: Goods?) -> Text {
  with_goods("STORE   {pallet_fields(pallet)}", goods)
}

pub fn fetch_of(label: Int) -> Text { "FETCH   {label_field(label)}" }

pub fn goods_of(label: Int, goods: Goods?) -> Text {
  with_goods("GOODS   {label_field(label)}", goods)
}

// Short for the goods that the comments write as 41/1.
pub fn lot(article: Int, number: Int) -> Goods { Goods { article, lot: number } }

pub fn with_goods(body: Str, goods: Goods?) -> Text {
  given = goods else return body
  "{body} {given.article.zero_pad(8)} {given.lot.zero_pad(8)}"
}

pub fn number_field(number: Int) -> Text { number.zero_pad(10) }

pub fn label_field(label: Int) -> Text { label.zero_pad(8) }

pub fn pallet_fields(pallet: Pallet) -> Text {
  size = "{pallet.weight.zero_pad(4)} {pallet.height.zero_pad(4)}"
  "{label_field(pallet.label)} {size} {pallet.demand.letter}"
}

pub fn bay_field(bay: BayId) -> Text {
  "{if bay.side is :left { "L" } else { "R" }}{bay.number.zero_pad(2)}"
}

pub fn slot_field(slot: Slot) -> Text {
  "{bay_field(slot.bay)}{slot.level.zero_pad(2)}{if slot.depth is :front { "F" } else { "R" }}"
}

// Reads any field of digits.
pub fn int_of(field: Str) -> Int { field.to_int() else panic("the field isn't a number") }

pub fn body_of(message: Str) -> Text {
  (_number, body) = message.cut(' ')
  (body else panic("the message has no body")).trim_end()
}
