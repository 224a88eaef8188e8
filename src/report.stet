// What the commands print.
import csv
import printf
import ./demand { Demand }
import ./history { History, Sales }
import ./network { Network }

fn copies_sold(sales: Sales) -> Int {
  sales.exact_total + sales.sellouts.sum(sellout => sellout.copies * sellout.days)
}

// A CSV row for each agent, with what it sold beside what it could have.
pub fn demand_table(network: Network, histories: [History], demands: [Demand]) -> Text {
  var out = csv.Writer.for_people(',', line_ending: :lf)
  out.write_row([
    "agent",
    "days",
    "sellouts",
    "average_sold",
    "ordinary_demand",
    "market_demand",
    "warning",
  ])

  for at, agent in network.agents {
    (ordinary, market) = (histories[at].ordinary, histories[at].market)
    days = ordinary.days() + market.days()
    sold = copies_sold(ordinary) + copies_sold(market)
    out.write_row([
      printf.replace_control_chars(agent.id),
      "{days}",
      "{ordinary.sellout_days() + market.sellout_days()}",
      if days == 0 { "" } else { (F64(sold) / F64(days)).to_fixed(1) },
      demands[at].ordinary.mean.to_fixed(1),
      demands[at].market.mean.to_fixed(1),
      demands[at].basis.warning,
    ])
  }

  out.take_text()
}
