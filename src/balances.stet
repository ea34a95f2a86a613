// What can still be shipped under a credit. Open sets count as shipped.
import json { Json }
import time { Date }
import ./schedule { due_in, has_missed_none, is_by_instalments }
import ./shipments { Shipment }
import ./terms { Goods, Terms, Window }
import ./usage { Usage, shipped_in, total_quantity, total_value }
import ./values { Code, Currency, Measure, Money, Name, Rate, Units }

// Why nothing more can be shipped cleanly, whatever is left.
pub type Stop =
  | credit_expired
  | windows_closed
  | instalment_missed
  | no_partial_shipments
  | value_used_up

pub data ValueLeft { most: Money, presented: Money, open: Money, remaining: Money }

pub data GoodsLeft {
  code: Code,
  unit: Name,
  most: Units,
  presented: Units,
  open: Units,
  remaining: Units,  // What the quantity and its tolerance leave.
  // As much of that as the value and the windows allow, if nothing else is shipped.
  can_ship: Units,
}

pub data WindowLeft { opens_on: Date?, closes_on: Date, can_ship: Map<Code, Units> }

pub data Balance is Json {
  stopped_by: Stop?,
  value: ValueLeft,
  goods: List<GoodsLeft>,
  windows: List<WindowLeft>,  // Those that haven't closed.
}

pub fn balance(asked: Terms, currency: Currency, all: [Shipment], today: Date) -> Balance {
  proved require asked.is_unambiguous()

  // The value on offer, and each quantity, fits within its tolerance on top of every shipment.
  claim result.value.remaining == 0
    or total_value(all, currency) + result.value.remaining <= asked.most_value()
  claim result.goods.size == asked.goods.size
    and every at in 0..asked.goods.size { fits(all, asked.goods[at], result.goods[at].can_ship) }
  claim every at in 0..asked.goods.size { adds_up(all, asked.goods[at], result.goods[at]) }
  claim value_adds_up(asked, currency, all, result.value)

  // What each quantity on offer would cost fits within the value's tolerance too.
  claim every at in 0..asked.goods.size {
    offered = result.goods[at].can_ship
    offered == 0
      or (offered > 0 and is_paid_for(asked, currency, all, asked.goods[at], offered.units))
  }

  // Each window that hasn't closed is shown, and its share fits within its instalment's tolerance.
  spec open_windows = asked.windows.filter(window => window.closes_on >= today)
  claim result.windows.size == open_windows.size and every at, window in open_windows {
    shows(asked, all, result.goods, window, result.windows[at])
  }

  claim if today > asked.expires_on or not has_missed_none(asked, all, today) {
    every left in result.goods { left.can_ship == 0 }
  }

  // Nothing is held back: a thousandth more than a window's share would break a limit.
  claim if is_running(asked, currency, all, today) {
    every at, window in open_windows {
      offers_all(asked, currency, all, window, result.windows[at])
    }
  }

  used = usage.of_all(all)
  presented = usage.of_all(all.filter(each => each.is_presented()))
  value = ValueLeft {
    most: asked.most_value(),
    presented: presented.value(currency),
    open: used.value(currency) - presented.value(currency),
    remaining: max(asked.most_value() - used.value(currency), 0),
  }

  stopped_by = stop(asked, currency, all, used, today)
  coming = asked.windows.filter(window => window.closes_on >= today)
  rooms =
    coming.map(window => if stopped_by is none { room_in(asked, all, window) } else { Usage {} })
  goods = asked.goods.map(each => goods_left(each, used, presented, value.remaining, rooms))
  windows = List.filled_by(coming.size, at => window_left(coming[at], goods, rooms[at]))
  prove every each in asked.goods {
    every room in rooms {
      room.quantity(each.measure()) >= 0
        and (stopped_by is none or room.quantity(each.measure()) == 0)
    }
  }

  prove identical(coming, open_windows)
  prove every at in 0..coming.size {
    shows(asked, all, goods, coming[at], windows[at])
      and (not is_running(asked, currency, all, today)
        or offers_all(asked, currency, all, coming[at], windows[at]))
  } by {
    prove every line, each in asked.goods {
      windows[at].can_ship.get(each.code) is some(share)
        and share <= goods[line].can_ship
        and (share == 0 or (share > 0 and fits_window(asked, all, coming[at], each, share.units)))
        and not (is_running(asked, currency, all, today)
          and has_room(asked, currency, all, coming[at], each, share.units + 1))
    } by {
      spec (left, room) = (goods[line], rooms[at].quantity(each.measure()))
      prove goods.has(left) and Measure(left.code, left.unit) == each.measure()
      prove windows[at].can_ship.get(each.code) == min(left.can_ship, room)
      prove left.can_ship >= 0 and room >= 0
      prove stopped_by is not none or is_room(asked, all, coming[at], each, room.units)
      prove if is_running(asked, currency, all, today) { stopped_by is none }
      prove left.remaining == max(each.most() - total_quantity(all, each), 0)
      prove left.can_ship == left.remaining
        or room <= left.can_ship
        or not is_paid_for(asked, currency, all, each, left.can_ship.units + 1)
    }
  }

  Balance { stopped_by, value, goods, windows }
}

spec fn fits(all: [Shipment], goods: Goods, offered: Units) -> Bool {
  total = total_quantity(all, goods) + offered
  offered <= 0 or goods.tolerance.is_within(total.units, goods.quantity.units)
}

// What's shown as presented, open and remaining is just what the documents give in the goods' unit.
spec fn adds_up(all: [Shipment], goods: Goods, left: GoodsLeft) -> Bool {
  total = total_quantity(all, goods)
  with_bank = all.filter(each => each.presented_on is not none)
  left.presented == total_quantity(with_bank, goods)
    and left.presented + left.open == total
    and left.remaining == max(goods.most() - total, 0)
}

spec fn value_adds_up(asked: Terms, currency: Currency, all: [Shipment], left: ValueLeft) -> Bool {
  total = total_value(all, currency)
  with_bank = all.filter(each => each.presented_on is not none)
  left.presented == total_value(with_bank, currency)
    and left.presented + left.open == total
    and left.remaining == max(asked.most_value() - total, 0)
}

// Whether the value has room for this many thousandths of the goods, at the credit's price. The
// cost is in billionths, so nothing is rounded.
spec fn is_paid_for(
  asked: Terms,
  currency: Currency,
  all: [Shipment],
  goods: Goods,
  thousandths: Int,
) -> Bool {
  cost = thousandths * (goods.unit_price?.units else 0)
  total_value(all, currency).units * 1_000_000 + cost <= asked.most_value().units * 1_000_000
}

spec fn shows(
  asked: Terms,
  all: [Shipment],
  lines: [GoodsLeft],
  window: Window,
  left: WindowLeft,
) -> Bool {
  left.opens_on == window.opens_on
    and left.closes_on == window.closes_on
    and lines.size == asked.goods.size
    and every at, goods in asked.goods {
      left.can_ship.get(goods.code) is some(share)
        and share <= lines[at].can_ship
        and (share == 0 or (share > 0 and fits_window(asked, all, window, goods, share.units)))
    }
}

spec fn fits_window(
  asked: Terms,
  all: [Shipment],
  window: Window,
  goods: Goods,
  thousandths: Int,
) -> Bool {
  total = total_quantity(shipped_in(window, all), goods).units + thousandths
  not is_by_instalments(asked) or goods.tolerance.is_within(total, due_in(window, goods))
}

spec fn offers_all(
  asked: Terms,
  currency: Currency,
  all: [Shipment],
  window: Window,
  left: WindowLeft,
) -> Bool {
  every goods in asked.goods {
    left.can_ship.get(goods.code) is some(share)
      and not has_room(asked, currency, all, window, goods, share.units + 1)
  }
}

// Whether this many more thousandths of the goods, shipped in the window, would be within every
// limit.
pub spec fn has_room(
  asked: Terms,
  currency: Currency,
  all: [Shipment],
  window: Window,
  goods: Goods,
  thousandths: Int,
) -> Bool {
  goods.tolerance.is_within(total_quantity(all, goods).units + thousandths, goods.quantity.units)
    and is_paid_for(asked, currency, all, goods, thousandths)
    and fits_window(asked, all, window, goods, thousandths)
}

// The credit can take one more partial shipment, if a window has room for it.
pub spec fn is_running(asked: Terms, currency: Currency, all: [Shipment], today: Date) -> Bool {
  asked.allows_partial_shipments
    and today <= asked.expires_on
    and has_missed_none(asked, all, today)
    and total_value(all, currency) < asked.most_value()
}

fn stop(asked: Terms, currency: Currency, all: [Shipment], used: Usage, today: Date) -> Stop? {
  proved require used.value(currency) == total_value(all, currency)
  claim if result is none {
    today <= asked.expires_on
      and has_missed_none(asked, all, today)
      and used.value(currency) < asked.most_value()
  }

  claim if is_running(asked, currency, all, today)
      and asked.windows.any(window => window.closes_on >= today) {
    result is none
  }

  if today > asked.expires_on { return :credit_expired }
  if asked.windows.all(window => window.closes_on < today) { return :windows_closed }
  if not schedule.missed_instalments(asked, all, today).is_empty() { return :instalment_missed }
  if not asked.allows_partial_shipments
      and not asked.has_instalments()
      and not used.is_empty(asked) {
    return :no_partial_shipments
  }

  if used.value(currency) >= asked.most_value() { :value_used_up } else { none }
}

// Returns the quantities that the window itself has room for, whatever the credit's totals leave.
fn room_in(asked: Terms, all: [Shipment], window: Window) -> Usage {
  proved require asked.is_unambiguous()
  claim every goods in asked.goods {
    if goods.measure() returns measure {
      is_room(asked, all, window, goods, result.quantity(measure).units)
    }
  }

  if not asked.has_instalments() { return for_each(asked, goods => goods.most()) }

  shipped = usage.in_window(all, window)
  if not asked.allows_partial_shipments and not shipped.is_empty(asked) { return Usage {} }
  for_each(asked, goods => left_of_instalment(window, shipped, goods))
}

fn for_each(asked: Terms, quantity: fn(Goods) -> Units) -> Usage {
  proved require asked.is_unambiguous()
  claim every goods in asked.goods {
    goods.measure() returns _ and result.quantity(goods.measure()) == quantity(goods)
  }

  Usage { quantities: Map.of(asked.goods, goods => (goods.measure(), quantity(goods))) }
}

fn left_of_instalment(window: Window, shipped: Usage, goods: Goods) -> Units {
  spec total = shipped.quantity(goods.measure()).units + result.units
  claim result == 0 or (result > 0 and goods.tolerance.is_within(total, due_in(window, goods)))
  claim not goods.tolerance.is_within(total + 1, due_in(window, goods))

  most: Units = goods.tolerance.most(window.due(goods.code))
  max(most - shipped.quantity(goods.measure()), 0)
}

// It's all that the window has room for, in thousandths, and no more.
spec fn is_room(asked: Terms, all: [Shipment], window: Window, goods: Goods, room: Int) -> Bool {
  if not is_by_instalments(asked) { return room >= 0 and room == goods.most().units }
  (room == 0 or (room > 0 and fits_window(asked, all, window, goods, room)))
    and not (asked.allows_partial_shipments and fits_window(asked, all, window, goods, room + 1))
}

fn goods_left(
  goods: Goods,
  used: Usage,
  presented: Usage,
  value: Money,
  rooms: [Usage],
) -> GoodsLeft {
  claim result.can_ship <= max(goods.most() - used.quantity(goods.measure()), 0)
  claim result.code == goods.code and result.unit == goods.unit and goods.measure() returns _
  claim result.remaining == max(goods.most() - used.quantity(goods.measure()), 0)

  spec price = goods.unit_price?.units else 0
  claim if value >= 0 and every room in rooms { room.quantity(goods.measure()) >= 0 } {
    result.can_ship >= 0
      and result.can_ship.units * price <= value.units * 1_000_000
      and (result.can_ship == result.remaining
        or (result.can_ship.units + 1) * price > value.units * 1_000_000
        or every room in rooms { room.quantity(goods.measure()) <= result.can_ship })
  }

  claim if every room in rooms { room.quantity(goods.measure()) == 0 } { result.can_ship <= 0 }

  measure = goods.measure()
  remaining = max(goods.most() - used.quantity(measure), 0)
  var can_ship = min(remaining, rooms.sum(room => room.quantity(measure)))
  if most_for(value, goods) is some(most) { can_ship = min(can_ship, most) }
  GoodsLeft {
    code: goods.code,
    unit: goods.unit,
    most: goods.most(),
    presented: presented.quantity(measure),
    open: used.quantity(measure) - presented.quantity(measure),
    remaining,
    can_ship,
  }
}

fn window_left(window: Window, goods: [GoodsLeft], room: Usage) -> WindowLeft {
  proved require goods.all_distinct(left => left.code)
  claim result.opens_on == window.opens_on and result.closes_on == window.closes_on
  claim every left in goods {
    result.can_ship.get(left.code)
      == min(left.can_ship, room.quantity(Measure(left.code, left.unit)))
  }

  WindowLeft {
    opens_on: window.opens_on,
    closes_on: window.closes_on,
    can_ship: Map.of(
      goods,
      left => (left.code, min(left.can_ship, room.quantity(Measure(left.code, left.unit)))),
    ),
  }
}

// Returns how much of the goods `value` pays for, or none if their price sets no limit.
fn most_for(value: Money, goods: Goods) -> Units? {
  claim if value >= 0 {
    price = goods.unit_price?.units else 0
    match result {
      some(most) =>
        most >= 0 and most.units * price <= value.units * 1_000_000 < (most.units + 1) * price
      none => Int.max_value() * price <= value.units * 1_000_000
    }
  }

  price: Rate = try goods.unit_price
  Units.units(value.units).mul_div_decimal(Rate(1), price, :down)
}
