// The picks that are open, from their acceptance to their `PICKED`. A pick orders several pallets
// of one article, and each is a fetch with the pick's number. free_pallets.stet says which are
// best.
part of aisle

// A pick that's open.
data Pick { article: Article, asked: PickCount, waiting: PickCount, delivered: Size = 0 }
  where delivered + waiting <= asked

fn Aisle.accept_pick(edit self, number: MessageNumber, article: Article, count: PickCount) {
  claim if fails { identical(self, old self) }
  claim @keeps_plain_orders_of(old self, number) and @has_same_places_as(old self)
  claim @keeps_goods_of(old self) and @activity == old @activity
  claim if old @is_valid() { @is_consistent() }
  claim impossible never called
  claim every other: MessageNumber { other == number or @keeps_pick_of(old self, other) }
  claim if succeeds and old @has_no_pick(number) and old @times_counted(number) == 0 {
    @has_sound_pick(number, article, count)
  }

  if @record.count_stock(article).free < count { fail Refusal.short }
  if @record.order_count(:fetch) + count > max_waiting_orders { fail Refusal.busy }
  @picks.insert(number, Pick { article, asked: count, waiting: count })
  fetches = @record.new_fetches(number, count)

  // Only turns were given out, so a load that's on its way to a slot still fits there.
  proof record.bay_weights_are_kept(old @record, @record, @racks.layout)
  prove @stays_consistent_since(old self)
  prove fetches.count(order => order.number == number) == count
  prove if old @has_no_pick(number) and old @times_counted(number) == 0 {
    @has_true_tally(number, article, count) and @vacancies(number) == count
  }

  @reserve_for(fetches)
}

// A pick delivers only its article, so it has to let go of a pallet that's about to get these other
// goods. It's too late once the crane is carrying the pallet out. Returns any fetch that has lost
// its pallet.
fn Aisle.release_from_pick(edit self, label: Label, goods: Goods?) -> List<Order> {
  entry = @record.find(label) else return []
  order = entry.order else return []
  pick = @picks.get(order.number) else return []
  if order.direction is :store or goods?.article == pick.article { return [] }

  if entry.place is :forks and @activity is :moving(:deliver) { fail Refusal.pending }
  _ = @record.end_order(label)
  [order]
}

// Gives each of these fetches, in turn, the best pallet that's free. With none, its pick stays one
// short. An order that isn't a pick's is left out.
fn Aisle.reserve_for(edit self, orders: [Order]) {
  claim @has_reserved_since(old self)
  claim if orders.is_empty() { identical(self, old self) }
  claim if are_fetches(orders) {
    @has_filled(old self, orders) and @stays_consistent_since(old self)
  }

  claim impossible never called

  articles = orders.filter_map(order => @picks.get(order.number)?.article)
  var free = FreePallets(@record, Set.of(articles))
  for done, order in orders {
    invariant free.are_true_of(@record)      // So the record need not be read again.
    invariant @has_reserved_since(old self)  // Nothing moves, and only picks change.
    invariant if are_fetches(orders) { @has_filled(old self, orders[..done]) }
    invariant if are_fetches(orders) { @stays_consistent_since(old self) }

    @reserve_one(order, edit free)
  }
}

fn Aisle.reserve_one(edit self, order: Order, edit free: FreePallets) {
  proved require free.are_true_of(@record)
  claim free.are_true_of(@record)
  claim @has_reserved_since(old self)
  claim if order.direction is :fetch { @has_filled(old self, [order]) }
  claim if order.direction is :fetch { @stays_consistent_since(old self) }
  claim impossible never called

  pick = @picks.get(order.number) else return
  label = free.take_best(pick.article) else return @count_off(order.number, was_delivered: false)
  @record.reserve(label, order)

  // A reservation moves nothing yet, so a load that's on its way to a slot still fits there.
  proof record.bay_weights_are_kept(old @record, @record, @racks.layout)
}

// A fetch has ended. If it was a pick's last, the pick ends too.
fn Aisle.count_off(edit self, number: MessageNumber, was_delivered: Bool) {
  pick = @picks.get(number) else return
  delivered = pick.delivered + if was_delivered { 1 } else { 0 }
  if pick.waiting > 1 {
    @picks.put(number, Pick { ..pick, waiting: pick.waiting - 1, delivered })
  } else {
    @picks.remove(number)
    @events.add(:picked(number, pick.article, pick.asked, delivered))
  }
}
