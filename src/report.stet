// What the commands print.
import csv
import printf
import time { Date }
import unicode
import ./allocation { PrintRun }
import ./demand { Demand }
import ./history { History, Sales }
import ./network { Network }
import ./packing { Load, Stop }

fn copies_sold(sales: Sales) -> Int {
  sales.exact_total + sales.sellouts.sum(sellout => sellout.copies * sellout.days)
}

// A CSV row for each agent, with what it sold beside what it could have.
pub fn demand_table(network: Network, histories: [History], demands: [Demand]) -> Text {
  var out = csv.Writer.for_people(',', line_ending: :lf)
  out.write_row([
    "agent",
    "days",
    "sellouts",
    "average_sold",
    "ordinary_demand",
    "market_demand",
    "warning",
  ])

  for at in 0..network.agents.size {
    (ordinary, market) = (histories[at].ordinary, histories[at].market)
    days = ordinary.days() + market.days()
    sold = copies_sold(ordinary) + copies_sold(market)
    out.write_row([
      printf.replace_control_chars(network.id(at)),
      "{days}",
      "{ordinary.sellout_days() + market.sellout_days()}",
      if days == 0 { "" } else { (F64(sold) / F64(days)).to_fixed(1) },
      demands[at].ordinary.mean.to_fixed(1),
      demands[at].market.mean.to_fixed(1),
      demands[at].basis.warning,
    ])
  }

  out.take_text()
}

fn stop_row(network: Network, stop: Stop, demand: Demand, date: Date, run: PrintRun) -> List<Text> {
  agent = network.agents[stop.agent]
  kind = network.kind_of_day(stop.agent, date)
  name = network.name(stop.agent)
  var label = if name.is_empty() { "" } else { "{name}, " }
  label += network.districts[agent.district].name
  if kind is :market { label += " (market day)" }
  if demand.basis is not :fitted { label += " ({demand.basis.warning})" }
  [
    "{stop.bundles}",
    "{stop.bundles * run.bundle_size}",
    demand.on(kind).mean.to_fixed(0),
    network.id(stop.agent),
    label,
  ]
}

// A packing list for each van, and then the totals. Names come last on a line, because terminals
// disagree about how wide Devanagari is.
pub fn packing_lists(
  network: Network,
  demands: [Demand],
  loads: [Load],
  date: Date,
  run: PrintRun,
) -> Text {
  var out = "", allocated = 0
  for van, load in loads {
    bundles = load.bundles()
    allocated += bundles * run.bundle_size
    out.add("Van {printf.replace_control_chars(network.vans[van])}, {date}: ")
    out.add("{bundles} {if bundles == 1 { "bundle" } else { "bundles" }} of {run.bundle_size}\n")

    var rows: List<List<Text>> = [["bundles", "copies", "demand", "agent", "name"]]
    for stop in load.stops {
      rows.push(stop_row(network, stop, demands[stop.agent], date, run))
    }

    out.add(unicode.format_table(rows, [:right, :right, :right]))
    out.add("\n")
  }

  out.add("Allocated {allocated} + reserve {run.reserve} = print run {run.copies}\n")
  out
}
