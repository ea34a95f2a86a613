// What can still be shipped under a credit. Open sets count as shipped.
import json { Json }
import time { Date }
import ./schedule
import ./shipments { Shipment }
import ./terms { Goods, Terms, Window }
import ./usage { Usage, quantity_in, value_in }
import ./values { Code, Measure, Money, Name, Rate, Units }

// Why nothing more can be shipped cleanly, whatever is left.
pub type Stop =
  | credit_expired
  | windows_closed
  | instalment_missed
  | no_partial_shipments
  | value_used_up

pub data ValueLeft { most: Money, presented: Money, open: Money, remaining: Money }

pub data GoodsLeft {
  code: Code,
  unit: Name,
  most: Units,
  presented: Units,
  open: Units,
  remaining: Units,  // What the quantity and its tolerance leave.
  // As much of that as the value and the windows allow, if nothing else is shipped.
  can_ship: Units,
}

pub data WindowLeft { opens_on: Date?, closes_on: Date, can_ship: Map<Code, Units> }

pub data Balance is Json {
  stopped_by: Stop?,
  value: ValueLeft,
  goods: List<GoodsLeft>,
  windows: List<WindowLeft>,  // Those that haven't closed.
}

pub fn balance(asked: Terms, all: [Shipment], today: Date) -> Balance {
  // The value on offer, and each quantity, fits within its tolerance on top of every shipment.
  claim result.value.remaining == 0
    or all.sum(each => value_in(each.documents)) + result.value.remaining <= asked.most_value()
  claim result.goods.size == asked.goods.size
    and every at in 0..asked.goods.size { fits(all, asked.goods[at], result.goods[at].can_ship) }
  claim every at in 0..asked.goods.size { adds_up(all, asked.goods[at], result.goods[at]) }

  used = usage.of_all(all)
  presented = usage.of_all(all.filter(each => each.is_presented()))
  value = ValueLeft {
    most: asked.most_value(),
    presented: presented.value,
    open: used.value - presented.value,
    remaining: max(asked.most_value() - used.value, 0),
  }

  stopped_by = stop(asked, all, used, today)
  coming = asked.windows.filter(window => window.closes_on >= today)
  rooms =
    coming.map(window => if stopped_by is none { room_in(asked, all, window) } else { Usage {} })
  goods = asked.goods.map(each => goods_left(each, used, presented, value.remaining, rooms))
  windows = List.filled_by(coming.size, at => WindowLeft {
    opens_on: coming[at].opens_on,
    closes_on: coming[at].closes_on,
    can_ship: Map.of(
      goods,
      left => (left.code, min(left.can_ship, rooms[at].quantity(Measure(left.code, left.unit)))),
    ),
  })

  Balance { stopped_by, value, goods, windows }
}

spec fn fits(all: [Shipment], goods: Goods, offered: Units) -> Bool {
  total = all.sum(each => quantity_in(each.documents, goods)) + offered
  offered <= 0
    or total.units * 10_000 <= goods.quantity.units * (10_000 + goods.tolerance.plus.units)
}

// What's shown as presented, open and remaining is just what the documents give in the goods' unit.
spec fn adds_up(all: [Shipment], goods: Goods, left: GoodsLeft) -> Bool {
  total = all.sum(each => quantity_in(each.documents, goods))
  with_bank = all.filter(each => each.presented_on is not none)
  left.presented == with_bank.sum(each => quantity_in(each.documents, goods))
    and left.presented + left.open == total
    and left.remaining == max(goods.most() - total, 0)
}

fn stop(asked: Terms, all: [Shipment], used: Usage, today: Date) -> Stop? {
  if today > asked.expires_on { return :credit_expired }
  if asked.windows.all(window => window.closes_on < today) { return :windows_closed }
  if not schedule.missed_instalments(asked, all, today).is_empty() { return :instalment_missed }
  if not asked.allows_partial_shipments
      and not asked.has_instalments()
      and not used.is_empty(asked) {
    return :no_partial_shipments
  }

  if used.value >= asked.most_value() { :value_used_up } else { none }
}

// Returns the quantities that the window itself has room for, whatever the credit's totals leave.
fn room_in(asked: Terms, all: [Shipment], window: Window) -> Usage {
  if not asked.has_instalments() {
    return Usage { quantities: Map.of(asked.goods, goods => (goods.measure(), goods.most())) }
  }

  shipped = usage.in_window(all, window)
  if not asked.allows_partial_shipments and not shipped.is_empty(asked) { return Usage {} }
  Usage {
    quantities: Map.of(asked.goods, goods => {
      most: Units = goods.tolerance.most(window.due(goods.code))
      (goods.measure(), max(most - shipped.quantity(goods.measure()), 0))
    }),
  }
}

fn goods_left(
  goods: Goods,
  used: Usage,
  presented: Usage,
  value: Money,
  rooms: [Usage],
) -> GoodsLeft {
  claim result.can_ship <= max(goods.most() - used.quantity(goods.measure()), 0)

  measure = goods.measure()
  remaining = max(goods.most() - used.quantity(measure), 0)
  var can_ship = min(remaining, rooms.sum(room => room.quantity(measure)))
  if most_for(value, goods) is some(most) { can_ship = min(can_ship, most) }
  GoodsLeft {
    code: goods.code,
    unit: goods.unit,
    most: goods.most(),
    presented: presented.quantity(measure),
    open: used.quantity(measure) - presented.quantity(measure),
    remaining,
    can_ship,
  }
}

// Returns how much of the goods `value` pays for, or none if their price sets no limit.
fn most_for(value: Money, goods: Goods) -> Units? {
  price: Rate = try goods.unit_price
  Units.units(value.units).mul_div_decimal(Rate(1), price, :down)
}
