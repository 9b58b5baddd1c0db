fn framed(message: Str) -> Frame { concat([message, " ".repeat(79 - message.size), "\n"]) }

test "a frame begins with a number, and ends with a line feed" {
  expect parse_number(framed("0000000012 STORE")) == 12
  expect parse_number(framed("9999999999")) == 9_999_999_999
  expect parse_number(framed("0000000000")) == 0
  expect parse_number(framed(each("12 STORE", "+000000012", "00000000123"))) is none
  expect parse_number(concat(["0000000012".pad_end(80)])) is none
}

test "a pallet is read from its columns" {
  expect parse_request(framed("0000000001 STORE   00000007 0500 1200 B"))
    == :command(:store(Pallet { label: 7, weight: 500, height: 1200, demand: :medium }, none))
}

test "a field that's out of its columns or its range isn't read" {
  body = each(
    "STORE 00000007 0500 1200 B",
    "STORE    00000007 0500 1200 B",
    "STORE  x00000007 0500 1200 B",
    "store   00000007 0500 1200 B",
    "STORE   0000007 0500 1200 B",
    "STORE   00000000 0500 1200 B",
    "STORE   00000007 0000 1200 B",
    "STORE   00000007 -500 1200 B",
    "STORE   00000007 0500 0000 B",
    "STORE   00000007 0500 1200 D",
    "STORE   00000007 0500 1200 é",
    "STORE   00000007 0500 1200",
    "STORE   00000007 0500 1200 B B",
    "STORE   00000007 0500 1200 B\t",
    "STORE   00000007 0500 1200 B 00000041",
    "STORE   00000007 0500 1200 B 00000000 00000001",
    "STORE   00000007 0500 1200 B 0000041 00000001",
    "STORE   00000007 0500 1200 B 00000041 0000001",
    "STORE   00000007 0500 1200 B 00000041 00000001 00000001",
    "PICK    00000041 00",
    "PICK    00000041 4",
    "PICK    00000041 100",
    "PICK    00000000 04",
    "GOODS",
    "GOODS   00000000",
    "GOODS   00000007 00000041",
    "GOODS   00000007 00000000 00000001",
    "GOODS   00000007 00000041 0000001",
    "GOODS   00000007 00000041 00000001 00000001",
    "STOCK   00000000",
    "STOCK   41",
    "PLANT   L0101R 00000007 0500 1200 B 00000041 00000001",
  )
  expect parse_request(framed("0000000001 {body}")) is none
}

test "a slot is a side, a bay, a level and a depth" {
  expect parse_slot("R1203F")
    == Slot { bay: BayId { side: :right, number: 12 }, level: 3, depth: :front }
  expect parse_slot(
    each("", "R1203", "R1203FF", "X1203F", "R0003F", "R1200F", "R1203L", "Ré03F", "R1é3F")
  ) is none
}

test "no bytes make the reader panic" (bytes: [u8; 80]) {
  _ = parse_number(copy bytes[..])
  _ = parse_request(copy bytes[..])
}

test "a slot and a pallet read back as they're written" (slot: Slot, pallet: Pallet) {
  frame = framed("0000000001 PLANT   {slot_field(slot)} {pallet_fields(pallet)}")
  expect parse_request(frame) == :command(:plant(slot, pallet))
}

test "goods read back as they're written" (pallet: Pallet, goods: Goods) {
  frame = framed("0000000001 STORE   {pallet_fields(pallet)} {goods_fields(goods)}")
  expect parse_request(frame) == :command(:store(pallet, goods))
}

test "a correction reads back as it's written, with goods or without" (
  label: Label,
  goods: Goods?,
) {
  fields = goods.map(given => goods_fields(given)) else ""
  expect parse_request(framed("0000000001 GOODS   {label_field(label)} {fields}"))
    == :command(:goods(label, goods))
}
