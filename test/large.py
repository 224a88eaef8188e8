#!/usr/bin/env python3
"""Runs the built program on a whole state's books, and compares it with a plain version.

The Stet tests run vector code a lane at a time, so this is what checks the real instructions. To
keep the books for timing, run `test/large.py FOLDER AGENTS DAYS`, which only writes them.
"""
import collections
import datetime
import heapq
import math
import os
import random
import subprocess
import sys

FIRST_DAY = datetime.date(2026, 1, 1)
BUNDLE, RESERVE, VANS = 10, 1234, 300

# `readers` has the true mean, and `days` has (sold, is_sellout) pairs, for ordinary and market days.
Agent = collections.namedtuple("Agent", "id market_weekday readers supply days")

# In copies: each agent's minimum and maximum, and each van's capacity, which may be infinite.
Limits = collections.namedtuple("Limits", "minimums maximums capacities")


def write_books(folder, agent_count, day_count):
    rng = random.Random(7)
    os.makedirs(folder, exist_ok=True)
    agents = []
    with open(f"{folder}/agents.csv", "w", encoding="utf-8") as out:
        out.write("agent,name,district,van\n")
        for n in range(agent_count):
            mean = rng.uniform(20, 400)
            supply = mean + rng.uniform(-1, 2) * math.sqrt(2 * mean)
            agents.append(Agent(f"A{n}", n % 75 % 7, (mean, 1.3 * mean), supply, ([], [])))
            out.write(f"A{n},स्टॉल {n},D{n % 75},V{n % VANS}\n")

    with open(f"{folder}/markets.csv", "w") as out:
        names = "monday tuesday wednesday thursday friday saturday sunday".split()
        out.write("district,day\n")
        out.writelines(f"D{n},{names[n % 7]}\n" for n in range(min(agent_count, 75)))

    with open(f"{folder}/deliveries.csv", "w") as out:
        out.write("date,agent,delivered,returned,arrived\n")
        for offset in range(day_count):
            date = FIRST_DAY + datetime.timedelta(offset)
            for agent in agents:
                is_market = date.weekday() == agent.market_weekday
                mean = agent.readers[is_market]
                bundles = round(agent.supply * (1.3 if is_market else 1) / BUNDLE) + rng.randint(-1, 1)
                delivered = BUNDLE * max(bundles, 1)
                if rng.random() < 0.02:
                    out.write(f"{date},{agent.id},{delivered},{delivered},no\n")
                    continue
                sold = min(max(round(rng.gauss(mean, math.sqrt(2 * mean))), 0), delivered)
                if rng.random() < 0.01:  # The shop was shut.
                    sold = 0
                out.write(f"{date},{agent.id},{delivered},{delivered - sold},\n")
                agent.days[is_market].append((sold, sold == delivered))
    return agents


def write_limits(folder, agents):
    rng = random.Random(8)
    minimums = [rng.choice([0, rng.randrange(150)]) for _ in agents]
    maximums = [rng.choice([math.inf, least + rng.randrange(BUNDLE, 400)]) for least in minimums]
    capacities = [rng.choice([math.inf, rng.randrange(2000, 5000)]) for _ in range(VANS)]
    with open(f"{folder}/limits.csv", "w") as out:
        out.write("agent,from,to,minimum,maximum\n")
        for agent, least, most in zip(agents, minimums, maximums):
            out.write(f"{agent.id},2026-01-01,,{least},{'' if most == math.inf else most}\n")
        for n in rng.sample(range(len(agents)), 500):
            last_day = rng.choice([7, 8])
            out.write(f"A{n},2027-01-01,2027-01-0{last_day},,0\n")
            if last_day == 8:
                minimums[n] = maximums[n] = 0
    with open(f"{folder}/vans.csv", "w") as out:
        out.write("van,capacity\n")
        out.writelines(f"v{van},{copies}\n" for van, copies in enumerate(capacities) if copies < math.inf)
    return Limits(minimums, maximums, capacities)


def without_shut_days(days):
    others = [(sold, is_sellout) for sold, is_sellout in days if sold > 0]
    are_shut = len(days) - len(others) < len(others) and sum(sold for sold, _ in others) >= 20 * len(others)
    return others if are_shut else days


def is_uneven(days):
    count, total = len(days), sum(sold for sold, _ in days)
    return total >= 20 * count and 9 * sum((count * sold - total) ** 2 for sold, _ in days) > count * total**2


def density(z):
    return math.exp(-z * z / 2) / math.sqrt(math.tau)


def chance_above(z):
    return math.erfc(z / math.sqrt(2)) / 2


def mean_at(spread, exact, sellouts):
    """Returns the mean that a fit settles on if its spread is held."""
    mean, last = sum(exact) / len(exact), math.inf
    while abs(mean - last) > 1e-10 * spread:
        last, total = mean, sum(exact)
        for sold, days in sellouts.items():
            z = (sold - last) / spread
            total += days * (last + spread * density(z) / chance_above(z))
        mean = total / (len(exact) + sum(sellouts.values()))
    return mean


def fit(agent):
    """Returns (mean, spread) for ordinary days and for market days."""
    exact = [[sold for sold, is_sellout in days if not is_sellout] for days in agent.days]
    sellouts = [collections.Counter(sold for sold, is_sellout in days if is_sellout) for days in agent.days]
    has_floor = [not exact[0] and len(agent.days[0]) < 7, not exact[1]]
    exact = [exact[k] or [1.25 * max(sellouts[k])] for k in (0, 1)]
    means = [sum(sales) / len(sales) for sales in exact]
    levels = [max(means[k], *sellouts[k], 1) for k in (0, 1)]
    dispersion, is_settled = 1, False
    while not is_settled:
        is_settled, scatter, count = True, 4, 4
        for k in (0, 1):
            spread = math.sqrt(dispersion * levels[k])
            filled = [(1, sold, 0) for sold in exact[k]]  # days, readers, variance
            for sold, days in sellouts[k].items():
                z = (sold - means[k]) / spread
                above = density(z) / chance_above(z)
                filled.append((days, means[k] + spread * above, spread**2 * (1 - above * (above - z))))
            total = sum(days for days, _, _ in filled)
            mean = sum(days * readers for days, readers, _ in filled) / total
            is_settled &= abs(mean - means[k]) <= 1e-7 * spread
            means[k] = mean
            scatter += sum(n * ((readers - mean) ** 2 + variance) for n, readers, variance in filled) / levels[k]
            count += total
        is_settled &= abs(scatter / count - dispersion) <= 1e-7 * dispersion
        dispersion = scatter / count
    curves = [(means[k], math.sqrt(dispersion * levels[k])) for k in (0, 1)]
    for k in (0, 1):
        limit = max(sum(sold for sold, _ in agent.days[k]) / len(agent.days[k]) / 4, 5)
        if curves[k][1] > limit:
            curves[k] = mean_at(limit, exact[k], sellouts[k]), limit
    means = [mean for mean, _ in curves]
    return [curves[1 - k if has_floor[k] and means[k] < means[1 - k] else k] for k in (0, 1)]


def hand_out(curves, limits, bundles, serves_all):
    def bid(n):
        mean, spread = curves[n]
        low, high = [(copies - mean) / spread for copies in (held[n] * BUNDLE, (held[n] + 1) * BUNDLE)]
        unserved = [spread * (density(z) - z * chance_above(z)) for z in (low, high)]
        return -round(1e6 * (unserved[0] - unserved[1])), round(1e6 * (low + high) / 2), n

    def may_take(n):
        van = n % VANS
        return (held[n] + 1) * BUNDLE <= limits.maximums[n] and (loads[van] + 1) * BUNDLE <= limits.capacities[van]

    held = [math.ceil(copies / BUNDLE) for copies in limits.minimums]
    loads = [sum(held[van::VANS]) for van in range(VANS)]
    left = bundles - sum(held)
    if serves_all:
        for _, _, n in sorted(bid(n) for n in range(len(curves)) if held[n] == 0):
            van = n % VANS
            if left and may_take(n):
                held[n], loads[van], left = 1, loads[van] + 1, left - 1
    bids = sorted(bid(n) for n in range(len(curves)))
    while left:
        n = heapq.heappop(bids)[2]
        van = n % VANS
        if may_take(n):
            held[n], loads[van], left = held[n] + 1, loads[van] + 1, left - 1
            heapq.heappush(bids, bid(n))
    return held


def mark_for(copies, least, most):
    if most == 0:
        return "(closed)"
    if 0 < copies < least + BUNDLE:
        return "(minimum)"
    return "(maximum)" if copies + BUNDLE > most else None


def run(*arguments):
    command = [os.environ["PROGRAM"], *map(str, arguments)]
    return subprocess.run(command, check=True, stdout=subprocess.PIPE, encoding="utf-8").stdout.splitlines()


def check_demand(agents, fits):
    fitted_error = sold_error = 0
    rows = run("demand", "books")[1:]
    assert len(rows) == len(agents)
    for agent, (ordinary, market), row in zip(agents, fits, rows):
        cells = row.split(",")
        assert cells[0] == agent.id and cells[6] != "did not settle", row
        assert int(cells[1]) == sum(map(len, agent.days)), row
        assert (cells[6] == "uneven sales") == any(map(is_uneven, agent.days)), row
        assert abs(float(cells[4]) - ordinary[0]) < 0.0501, (row, ordinary)
        assert abs(float(cells[5]) - market[0]) < 0.0501, (row, market)
        fitted_error += abs(float(cells[4]) - agent.readers[0])
        sold_error += abs(sum(sold for sold, _ in agent.days[0]) / len(agent.days[0]) - agent.readers[0])
    print(f"mean error: {fitted_error / len(agents):.1f} fitted, {sold_error / len(agents):.1f} by sales")
    assert fitted_error < sold_error / 2


def check_plan(agents, fits, limits, bundles, serves_all=False):
    date = datetime.date(2027, 1, 8)
    total = bundles * BUNDLE + RESERVE
    options = ["--date", date, "--print-run", total, "--bundle", BUNDLE, "--reserve", RESERVE]
    lines = run("plan", "books", *options, *(["--serve-all"] if serves_all else []))
    stops = [line.split() for line in lines if "स्टॉल" in line]
    curves = [f[date.weekday() == agent.market_weekday] for agent, f in zip(agents, fits)]
    held = hand_out(curves, limits, bundles, serves_all)
    assert len(stops) == len(agents)
    assert {stop[3]: int(stop[0]) for stop in stops} == {agent.id: n for agent, n in zip(agents, held)}
    assert sum(int(stop[1]) for stop in stops) + RESERVE == total
    assert sum(int(line.split()[3]) for line in lines if line.startswith("Van ")) == bundles
    for stop in stops:
        n, mark = int(stop[3][1:]), stop[-1] if stop[-1] in ("(closed)", "(minimum)", "(maximum)") else None
        assert mark == mark_for(int(stop[1]), limits.minimums[n], limits.maximums[n]), stop
    assert [line.endswith(" (full)") for line in lines if line.startswith("Van ")] == [
        (sum(held[van::VANS]) + 1) * BUNDLE > copies for van, copies in enumerate(limits.capacities)
    ]


if len(sys.argv) > 1:
    write_books(sys.argv[1], int(sys.argv[2]), int(sys.argv[3]))
else:
    agents = write_books("books", 5003, 90)
    agents = [agent._replace(days=[without_shut_days(days) for days in agent.days]) for agent in agents]
    fits = [fit(agent) for agent in agents]
    check_demand(agents, fits)
    no_limits = Limits([0] * len(agents), [math.inf] * len(agents), [math.inf] * VANS)
    for bundles in (30_000, 110_000, 300_000):  # far too few, about right, and far too many
        check_plan(agents, fits, no_limits, bundles)
    for bundles in (4_900, 5_003, 30_000):  # less than one each, just one each, and more
        check_plan(agents, fits, no_limits, bundles, serves_all=True)
    limits = write_limits("books", agents)
    check_demand(agents, fits)
    for bundles in (30_000, 90_000, 300_000):
        check_plan(agents, fits, limits, bundles)
    for bundles in (sum(math.ceil(copies / BUNDLE) for copies in limits.minimums) + 1000, 30_000, 90_000):
        check_plan(agents, fits, limits, bundles, serves_all=True)
