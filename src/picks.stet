// A pick orders several pallets of one article. Each is a fetch with the pick's number.
part of aisle

// A pick that's open.
data Pick { article: Article, asked: PickCount, waiting: PickCount, delivered: Size = 0 }
  where delivered + waiting <= asked

fn Aisle.accept_pick(edit self, number: MessageNumber, article: Article, count: PickCount) {
  if @record.count_stock(article).free < count { fail Refusal.short }
  if @record.order_count(:fetch) + count > max_waiting_orders { fail Refusal.busy }
  @picks.insert(number, Pick { article, asked: count, waiting: count })
  @reserve_for(@record.new_fetches(number, count))
}

// Gives each of these fetches, in turn, the best pallet that's free. With none, its pick stays one
// short. An order that isn't a pick's is left out.
fn Aisle.reserve_for(edit self, orders: [Order]) {
  articles = orders.filter_map(order => @picks.get(order.number)?.article)
  var choices = Choices(@record, Set.of(articles))
  for order in orders {
    pick = @picks.get(order.number) else continue
    if choices.take_best(pick.article) is some(label) {
      @record.set_order(label, order)
    } else {
      @count_off(order.number, was_delivered: false)
    }
  }
}

// A fetch has ended. If it was a pick's last, the pick ends too.
fn Aisle.count_off(edit self, number: MessageNumber, was_delivered: Bool) {
  pick = @picks.get(number) else return
  delivered = pick.delivered + if was_delivered { 1 } else { 0 }
  if pick.waiting > 1 {
    @picks.put(number, Pick { ..pick, waiting: pick.waiting - 1, delivered })
  } else {
    @picks.remove(number)
    @events.add(:picked(number, pick.article, pick.asked, delivered))
  }
}
