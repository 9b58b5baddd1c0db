// The spelling of messages. Each is one frame: a number, a type and its fields, in fixed columns,
// padded with spaces and ended by a line feed. README.md lists them.
import ./layout { BayId, BayNumber, Depth, LevelNumber, Place, Side, Slot }
import ./messages {
  Choice, Command, Discrepancy, Event, EventNumber, MessageNumber, PickCount, Reply, Request,
  Status, StockCounts,
}
import ./pallet { Article, Demand, Goods, Height, Label, Lot, Pallet, Weight }

pub const frame_size = 80

const number_width = 10
const type_width = 7
const type_start = number_width + 1
const fields_start = type_start + type_width + 1

pub type Frame = List<u8> where it.size == frame_size

// A frame may have any ten digits, but only a MessageNumber will do for a command.
pub type FrameNumber = Int where 0 <= it <= 9_999_999_999

// ## Reading

// Returns none if the bytes aren't a frame of ours, as when the caller has lost count of them.
pub fn parse_number(frame: Frame) -> FrameNumber? {
  // Rule 17: only its shape makes a frame. What its number or its body says is a matter for the
  // reply.
  claim (result is not none)
    == (frame[..10].all(byte => byte.is_digit()) and frame[10] == ' ' and frame[79] == '\n')

  if frame[number_width] != ' ' or frame[frame_size - 1] != '\n' { return none }
  FrameNumber.of(try frame[..number_width].parse_digits(10))
}

pub fn parse_request(frame: Frame) -> Request? {
  if frame[fields_start - 1] != ' ' { return none }
  kind = without_padding(try frame[type_start..fields_start - 1].utf8())
  fields = without_padding(try frame[fields_start..frame_size - 1].utf8())
  match (kind, fields.split(' ').list()[..]) {
    ("FIND", [label]) => :query(:find(try parse_label(label)))
    ("SLOT", [slot]) => :query(:slot(try parse_slot(slot)))
    ("STATUS", [""]) => :query(:status)
    ("STOCK", [article]) => :query(:stock(try parse_article(article)))
    ("WATCH", [after]) => :watch(try parse_event_number(after))
    (_, others) => :command(try parse_command(kind, others))
  }
}

fn parse_command(kind: Str, fields: [Str]) -> Command? {
  match (kind, fields) {
    ("STORE", [label, weight, height, demand]) =>
      :store(try parse_pallet(label, weight, height, demand), none)
    ("STORE", [label, weight, height, demand, article, lot]) =>
      :store(try parse_pallet(label, weight, height, demand), try parse_goods(article, lot))
    ("FETCH", [label]) => :fetch(try parse_label(label))
    ("PICK", [article, count]) =>
      :pick(try parse_article(article), try PickCount.of(try parse_digits(count, 2)))
    ("GOODS", [label]) => :goods(try parse_label(label), none)
    ("GOODS", [label, article, lot]) =>
      :goods(try parse_label(label), try parse_goods(article, lot))
    ("ANSWER", [question, choice]) => :answer(
      try parse_event_number(question),
      try Choice.all.first_where(each => each.name.upper_ascii() == choice),
    )
    ("UNLOCK", [bay]) => :unlock(try parse_bay(bay))
    ("PLANT", [slot, label, weight, height, demand]) =>
      :plant(try parse_slot(slot), try parse_pallet(label, weight, height, demand))
    ("STEAL", [slot]) => :steal(try parse_slot(slot))
    else => none
  }
}

fn without_padding(text: Str) -> Str {
  last = text.bytes.find_last_where(byte => byte != ' ') else return ""
  text[..last + 1]
}

fn parse_digits(field: Str, width: Int) -> Int? {
  if field.size == width { field.parse_digits(10) } else { none }
}

fn parse_event_number(field: Str) -> EventNumber? {
  EventNumber.of(try parse_digits(field, number_width))
}

fn parse_label(field: Str) -> Label? { Label.of(try parse_digits(field, 8)) }

fn parse_pallet(label: Str, weight: Str, height: Str, demand: Str) -> Pallet? {
  Pallet {
    label: try parse_label(label),
    weight: try Weight.of(try parse_digits(weight, 4)),
    height: try Height.of(try parse_digits(height, 4)),
    demand: try Demand.all.first_where(each => each.letter == demand),
  }
}

fn parse_article(field: Str) -> Article? { Article.of(try parse_digits(field, 8)) }

fn parse_goods(article: Str, lot: Str) -> Goods? {
  Goods { article: try parse_article(article), lot: try Lot.of(try parse_digits(lot, 8)) }
}

// A bay is a side and a number, as in L03.
fn parse_bay(field: Str) -> BayId? {
  BayId {
    side: try Side.all.first_where(side => field.starts_with(side.letter)),
    number: try BayNumber.of(try parse_digits(try field.slice(1, field.size), 2)),
  }
}

// A slot is a bay, a level and a depth, as in L0302R.
fn parse_slot(field: Str) -> Slot? {
  depth = try field.slice(5, field.size)
  Slot {
    bay: try parse_bay(try field.slice(0, 3)),
    level: try LevelNumber.of(try parse_digits(try field.slice(3, 5), 2)),
    depth: try Depth.all.first_where(each => each.letter == depth),
  }
}

// ## Writing

pub fn reply_frame(number: FrameNumber, reply: Reply) -> Text {
  match reply {
    :ok => frame(number, "OK", "")
    :pallet(place, pallet, goods) => frame(number, "PALLET", entry_fields(place, pallet, goods))
    :status(status) => frame(number, "STATUS", status_fields(status))
    :stock(article, counts) => frame(number, "STOCK", stock_fields(article, counts))
    :refused(reason) => frame(number, "REFUSED", reason.name.upper_ascii())
    :retry => frame(number, "RETRY", "")
  }
}

pub fn event_frame(number: EventNumber, event: Event) -> Text {
  match event {
    :stored(order, label, slot) =>
      frame(number, "STORED", "{order_fields(order, label)} {slot_field(slot)}")
    :fetched(order, label, trip) =>
      frame(number, "FETCHED", "{order_fields(order, label)} {trip.name.upper_ascii()}")
    :moved(label, to) => frame(number, "MOVED", "{label_field(label)} {place_field(to)}")
    :failed(order, label, reason) =>
      frame(number, "FAILED", "{order_fields(order, label)} {reason.name.upper_ascii()}")
    :picked(order, article, asked, delivered) => {
      counts = "{asked.zero_pad(2)} {delivered.zero_pad(2)}"
      frame(number, "PICKED", "{number_field(order)} {article_field(article)} {counts}")
    }
    :stopped(discrepancy) => frame(number, "STOPPED", discrepancy_fields(discrepancy))
    :lost(label, slot) => frame(number, "LOST", "{label_field(label)} {slot_field(slot)}")
    :booked(slot, pallet) => frame(number, "BOOKED", "{slot_field(slot)} {pallet_fields(pallet)}")
    :locked(bay) => frame(number, "LOCKED", bay_field(bay))
    :resumed(question) => frame(number, "RESUMED", number_field(question))
  }
}

// The last thing that's sent to a caller whose bytes aren't a frame.
pub fn bad_frame_notice() -> Text { frame(0, "REFUSED", "FRAME") }

fn frame(number: Int, kind: Str, fields: Str) -> Text {
  line = "{number_field(number)} {kind.pad_end(type_width)} {fields}"
  if line.size >= frame_size { panic("the fields don't fit in a frame") }
  "{line.pad_end(frame_size - 1)}\n"
}

fn number_field(number: Int) -> Text { number.zero_pad(number_width) }

fn label_field(label: Label?) -> Text { (label else 0).zero_pad(8) }

fn order_fields(order: MessageNumber, label: Label) -> Text {
  "{number_field(order)} {label_field(label)}"
}

fn pallet_fields(pallet: Pallet) -> Text {
  size = "{pallet.weight.zero_pad(4)} {pallet.height.zero_pad(4)}"
  "{label_field(pallet.label)} {size} {pallet.demand.letter}"
}

fn article_field(article: Article) -> Text { article.zero_pad(8) }

fn goods_fields(goods: Goods) -> Text { "{article_field(goods.article)} {goods.lot.zero_pad(8)}" }

fn bay_field(bay: BayId) -> Text { "{bay.side.letter}{bay.number.zero_pad(2)}" }

fn slot_field(slot: Slot) -> Text {
  "{bay_field(slot.bay)}{slot.level.zero_pad(2)}{slot.depth.letter}"
}

fn place_field(place: Place) -> Text {
  match place {
    :inbound => "IN    "
    :forks => "FORKS "
    :stand => "STAND "
    :slot(slot) => slot_field(slot)
  }
}

fn entry_fields(place: Place, pallet: Pallet, goods: Goods?) -> Text {
  fields = "{place_field(place)} {pallet_fields(pallet)}"
  if goods is some(given) { "{fields} {goods_fields(given)}" } else { fields }
}

fn discrepancy_fields(discrepancy: Discrepancy) -> Text {
  Discrepancy { slot, expected, found } = discrepancy
  kind = if expected is none { "FULL " } else if found is none { "EMPTY" } else { "WRONG" }
  contents = if found is some(pallet) { pallet_fields(pallet) } else { label_field(none) }
  "{slot_field(slot)} {kind} {label_field(expected?.label)} {contents}"
}

fn status_fields(status: Status) -> Text {
  fields: List<Text> = [
    status.mode.name.upper_ascii().pad_end(7),
    label_field(status.load),
    number_field(status.question),
    number_field(status.last_event),
    status.waiting_stores.zero_pad(5),
    status.waiting_fetches.zero_pad(5),
  ]
  fields.join(" ")
}

fn stock_fields(article: Article, counts: StockCounts) -> Text {
  fields = [counts.free, counts.ordered, counts.locked, counts.incoming].map(n => n.zero_pad(5))
  "{article_field(article)} {fields.join(" ")}"
}
