// A bakery plans eight weeks of butter, in kilos and cents. Then it asks what would happen if the
// dairy could only send small batches.

import lotsize { Discount, Draw, Plan, Problem, cheapest_plan }
import unicode

fn main() {
  butter = Problem {
    demand: [40, 25, 30, 90, 120, 20, 0, 45],
    order_cost: 4000,
    holding_cost: 35,
    unit_price: 700,
    discounts: [Discount { from: 150, unit_price: 660 }],
    delay: 1,
    starting_stock: 50,
    min_batch: 50,
    max_batch: 200,
    shelf_life: 3,
  }

  print_plan(cheapest_plan(butter))

  _ = cheapest_plan(Problem { ..butter, max_batch: 60 }) catch e {
    Console.print("With batches of at most 60, {e}.")
  }
}

fn print_plan(plan: Plan) {
  for index, order in plan.orders {
    Console.print(
      "Order {index}: {order.quantity} at {dollars(order.unit_price)}, "
        + "placed in week {order.placed} for week {order.arrives}"
    )
  }

  var rows: List<List<Text>> = [["week", "opening", "arrivals", "demand", "closing", "served by"]]
  for week, period in plan.periods {
    numbers: List<Int> = [week, period.opening, period.arrivals, period.demand, period.closing]
    rows.push(numbers.map(number => "{number}") + [period.served_by.map(describe).join(", ")])
  }

  Console.print("\n" + unicode.format_table(rows, List.filled(5, :right)))

  costs = plan.costs
  Console.print(
    "Ordering {dollars(costs.ordering)} + purchase {dollars(costs.purchase)} "
      + "+ holding {dollars(costs.holding)} = {dollars(costs.total)}"
  )
}

fn describe(draw: Draw) -> Text {
  match draw.source {
    :starting_stock => "{draw.quantity} from the starting stock"
    :lot(index) => "{draw.quantity} from lot {index}"
    :delivery(index) => "{draw.quantity} from delivery {index}"
    :order(index) => "{draw.quantity} from order {index}"
  }
}

type Usd = Decimal(2)

fn dollars(cents: Int) -> Text { "${Usd.units(cents)}" }
