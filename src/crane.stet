// Carries out the moves. Each takes effect at its end, on the racks and the record together.
part of aisle

pub type Activity = idle | moving(Move) | stopped(Question)

// How long the current move takes, if there is one.
pub fn Aisle.move_time(self) -> Duration? {
  claim before impossible(_) { not @is_valid() }

  :moving(move) = @activity else return none
  trip_ms = travel.ms_between(@position, @destination(move))
  Duration.from_ms(trip_ms + travel.fork_ms(move.slot()?.depth else :front))
}

fn Aisle.destination(self, move: Move) -> Position {
  claim before impossible(_) {
    move.slot() is some(slot) and not @racks.layout.has_slot(slot)
  }

  if move.slot() is some(slot) { travel.position_of(@racks.layout, slot) } else { travel.station }
}

// Every change ends with this, so an idle crane has nothing that it could do.
fn Aisle.dispatch(edit self) {
  claim identical(self, Aisle { ..old self, activity: @activity, trip: @trip })
  claim if old @activity is not :idle { identical(self, old self) }
  claim if @activity is :stopped(_) { old @activity is :stopped(_) }
  claim if old @is_consistent() { @is_valid() }
  claim if old @has_valid_contents() and old @activity is :idle { @has_chosen_fairly() }
  claim before impossible(_) { not old @has_valid_contents() }

  if @activity is not :idle { return }
  move = planning.next_move(@racks.layout, @record, @position)

  // A trip ends at the station, or wherever the work runs out.
  if move is none or @position == travel.station { @trip = :single }
  if move is some(next) { @activity = :moving(next) }
}

// Ends the current move, if there is one, and begins the next.
pub fn Aisle.finish_move(edit self) {
  // A valid aisle stays valid, and reaches none of the points that only a bug could lead to.
  claim if old @is_valid() { @is_valid() }
  claim before impossible(_) { not old @is_valid() }

  // Rule 1: the forks never reach through an occupied front slot, whatever the record or the plan
  // says.
  claim @racks.kept_clear_since(old @racks)

  // Rule 4: a crane that has stopped does nothing.
  claim if old @activity is :stopped(_) { identical(self, old self) }

  // Rule 4: it stops, touches nothing and asks about the right slot, exactly when the lane isn't as
  // recorded as far as the slot that it came for, or the bay is too heavy for its load.
  claim if old @activity is :moving(:pick_up(slot)) { @has_checked_pick_up(slot, old self) }
  claim if old @activity is :moving(:set_down(slot)) and old @racks.has_layouts_limits() {
    @has_checked_set_down(slot, old self)
  }

  // Rule 4: a full slot stops it whatever the bays' limits are.
  claim if old @activity is :moving(:set_down(slot)) and old @racks.is_obstructed(slot) {
    @activity is :stopped(_) and identical(@racks, old @racks) and identical(@record, old @record)
  }

  // Rule 5: no pallet appears, and none leaves the aisle or the record unless the caller is told.
  claim if old @is_valid() { @keeps_contents_of(old self) }

  // Rule 6: an order is closed exactly when an event says so.
  claim @keeps_orders_of(old self)

  // Rule 6, Rule 9: what the caller is told of a move is true, and `FULL` means that no fetch
  // waited.
  claim if old @is_valid() { @has_told_truly(old self) }

  // Rule 7, Rule 8: the next move neither holds up nor passes a pallet that has a slot.
  claim if old @is_valid() { @has_chosen_fairly() }

  // Rule 10, Rule 12, Rule 13: each pick stays sound, and goods stay with their labels.
  claim if old @is_valid() { @keeps_goods_of(old self) and @keeps_picks_of(old self) }

  :moving(move) = @activity else return
  @position = @destination(move)
  @activity = :idle
  prove if old @is_valid() { @is_ready_for(move) }
  match move {
    :collect(label) => @record.set_place(label, :forks)
    :pick_up(slot) => @pick_up(slot)
    :set_down(slot) => @set_down(slot)
    :deliver => @deliver()
    :set_aside => @set_aside()
    :turn_away(label) => @turn_away(label)
  }

  prove if old @is_valid() { @has_moved_soundly(old self) }
  @dispatch()
}

// The load is the pallet on the forks.
fn Aisle.load(self) -> Entry {
  @record.on_forks() else impossible("this move was planned for a load")
}

fn Aisle.pick_up(edit self, slot: Slot) {
  claim @keeps_orders_of(old self)
  claim @racks.kept_clear_since(old @racks)
  claim if old @activity is :idle { @has_checked_pick_up(slot, old self) }
  claim before impossible(_) { not old @is_ready_for(:pick_up(slot)) }
  claim if old @is_ready_for(:pick_up(slot)) { @has_moved_soundly(old self) }

  // The crane looks along the lane as far as the slot, and reads the label there.
  for seen in [slot.front(), slot] {
    if @inspect(seen) is not none { return @stop_at(seen) }
  }

  entry = @record.at(slot) else impossible("this move was planned for a full slot")
  @racks.pick_up(slot) catch _ { impossible("the lane is as recorded") }
  @record.set_place(entry.pallet.label, :forks)
}

fn Aisle.set_down(edit self, slot: Slot) {
  claim @keeps_orders_of(old self)
  claim @racks.kept_clear_since(old @racks)
  claim if old @activity is :idle and old @racks.has_layouts_limits() {
    @has_checked_set_down(slot, old self)
  }

  claim if old @racks.is_obstructed(slot) {
    @activity is :stopped(_) and identical(@racks, old @racks) and identical(@record, old @record)
  }

  claim before impossible(_) { not old @is_ready_for(:set_down(slot)) }
  claim if old @is_ready_for(:set_down(slot)) { @has_moved_soundly(old self) }

  load = @load()
  label = load.pallet.label
  proof extra_weight_is_in_a_slot(self, slot.bay)
  @racks.set_down(slot, load.pallet) catch obstacle { return @stop_at(@cause_of(obstacle, slot)) }
  if load.order?.direction != :store { return @relocate(label, :slot(slot)) }
  @record.set_place(label, :slot(slot))
  prove @keeps_orders_of(old self)  // This step makes the proof quicker.
  @events.add(:stored(@record.end_order(label), label, slot))
  @trip = :paired
}

fn Aisle.deliver(edit self) {
  claim @keeps_orders_of(old self)
  claim before impossible(_) { not old @is_ready_for(:deliver) }
  claim if old @is_ready_for(:deliver) { @has_moved_soundly(old self) }

  label = @load().pallet.label
  number = @record.end_order(label)
  @events.add(:fetched(number, label, @trip))
  @record.remove(label)
  @count_off(number, was_delivered: true)
}

// A new pallet goes back to the inbound conveyor, and keeps its order and its turn.
fn Aisle.set_aside(edit self) {
  claim @keeps_orders_of(old self)
  claim before impossible(_) { not old @is_ready_for(:set_aside) }
  claim if old @is_ready_for(:set_aside) { @has_moved_soundly(old self) }

  load = @load()
  if load.order?.direction != :store { return @relocate(load.pallet.label, :stand) }
  @record.set_place(load.pallet.label, :inbound)
}

fn Aisle.turn_away(edit self, label: Label) {
  claim @keeps_orders_of(old self)
  claim before impossible(_) { not old @is_ready_for(:turn_away(label)) }
  claim if old @is_ready_for(:turn_away(label)) { @has_moved_soundly(old self) }

  // This can't be undone, and a fetch or an unlocked bay may have made room since it was planned.
  if planning.next_move(@racks.layout, @record, @position) != :turn_away(label) { return }
  @fail_order(label, :full)
  @record.remove(label)
}

fn Aisle.relocate(edit self, label: Label, to: Place) {
  @record.set_place(label, to)
  @events.add(:moved(label, to))
}

fn Aisle.fail_order(edit self, label: Label, reason: Failure) {
  claim @keeps_orders_of(old self)
  claim old @record.entry(label) is some(was)
    and @record.is_edit_of(old @record, label, Entry { ..was, order: none })
  claim every other: Label {
    @events.departures(other)
      == old @events.departures(other) + if other == label and reason is :full { 1 } else { 0 }
  }

  claim old @record.entry(label)?.order is some(order) and @has_vacated(old self, [order])
  claim @events.last == old @events.last + 1
    and old @record.entry(label)?.order is some(order)
    and @events.event(@events.last) == :failed(order.number, label, reason)

  @events.add(:failed(@record.end_order(label), label, reason))
}
