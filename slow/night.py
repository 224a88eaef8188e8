#!/usr/bin/env python3
"""Times a built program on one night's work for a large daily: `slow/night.py PROGRAM FOLDER [RAIN]`.

The books have 20,000 agents and two years of deliveries. They're written to FOLDER if it's missing,
which takes a minute and 370 MB, with rain on a share RAIN of the days, such as 0.03. The plan is timed
again for a short run that serves all, and with limits on every agent and van.
"""
import collections
import csv
import datetime
import math
import os
import random
import statistics
import subprocess
import sys
import time

AGENTS, VANS, DAYS = 20_000, 500, 730
FIRST_DAY = datetime.date(2025, 1, 8)
PLAN = "--date 2027-01-08 --print-run 3600500 --bundle 10 --reserve 500".split()
SHORT_PLAN = "--date 2027-01-08 --print-run 750000 --bundle 25 --serve-all".split()

FAMILIES = "गुप्ता वर्मा मिश्रा अंसारी यादव शर्मा तिवारी सिंह पांडेय श्रीवास्तव".split()
SHOPS = ["न्यूज़ एजेंसी", "बुक स्टॉल", "पान भंडार", "पेपर सेंटर", "जनरल स्टोर"]
TOWNS = "सीता हर राम फ़तेह सुल्तान मिर्ज़ा गोरख कान जौन बलराम शाहजहाँ हमीर ललित सहारन ग़ाज़ी".split()
DISTRICTS = [town + ending for town in TOWNS for ending in "पुर गंज नगर गढ़ ाबाद".split()]
WEEKDAYS = "सोमवार मंगलवार बुधवार गुरुवार शुक्रवार शनिवार रविवार".split()


def write_books(folder, rain):
    rng = random.Random(11)
    os.makedirs(folder)
    agents = []
    with open(f"{folder}/agents.csv", "w", encoding="utf-8") as out:
        out.write("agent,name,district,van\n")
        for n in range(AGENTS):
            id, van = f"A{n + 1:05}", rng.randrange(VANS)
            district = van % len(DISTRICTS)
            mean, dispersion = 120 * math.exp(rng.gauss(0, 0.85)), rng.uniform(1.5, 5)
            sellout_share = min(0.9, max(0.01, rng.betavariate(1.4, 2)))
            margin = statistics.NormalDist().inv_cdf(1 - sellout_share)
            agents.append((id, van, district % 7, mean, dispersion, margin, rng.uniform(1.1, 1.5)))
            name = f"{rng.choice(FAMILIES)} {rng.choice(SHOPS)}"
            out.write(f"{id},{name},{DISTRICTS[district]},UP{district + 11}-{1000 + van}\n")

    with open(f"{folder}/markets.csv", "w", encoding="utf-8") as out:
        out.write("district,day\n")
        out.writelines(f"{name},{WEEKDAYS[n % 7]}\n" for n, name in enumerate(DISTRICTS))

    with open(f"{folder}/deliveries.csv", "w") as out:
        out.write("date,agent,delivered,returned,arrived\n")
        for offset in range(DAYS):
            date = FIRST_DAY + datetime.timedelta(offset)
            is_missed = [rng.random() < 0.01 for _ in range(VANS)]
            for id, van, market_weekday, mean, dispersion, margin, market_rise in agents:
                if date.weekday() == market_weekday:
                    mean *= market_rise
                spread = math.sqrt(dispersion * mean)
                supply = mean + margin * spread * 1.15 + rng.gauss(0, 0.07 * mean + 3)
                delivered = 10 * max(1, round(supply / 10))
                if is_missed[van]:
                    out.write(f"{date},{id},{delivered},,no\n")
                else:
                    share = rng.uniform(0.1, 0.5) if rain and rng.random() < rain else 1
                    sold = min(delivered, max(0, round(share * rng.gauss(mean, spread))))
                    out.write(f"{date},{id},{delivered},{delivered - sold},\n")


def write_limits(folder):
    """Every agent has a standing order, one in ten has a holiday, and about half the vans fill up."""
    rng = random.Random(12)
    with open(f"{folder}/agents.csv", encoding="utf-8") as rows:
        agents = list(csv.DictReader(rows))
    with open(f"{folder}/limits.csv", "w") as out:
        out.write("agent,from,to,minimum,maximum\n")
        for agent in agents:
            out.write(f"{agent['agent']},2026-04-01,2027-03-31,{rng.randrange(60)},{rng.randrange(150, 1500)}\n")
            if rng.random() < 0.1:
                out.write(f"{agent['agent']},2027-01-0{rng.randint(1, 9)},2027-01-09,,0\n")
    with open(f"{folder}/vans.csv", "w") as out:
        out.write("van,capacity\n")
        out.writelines(f"{van},{190 * stops}\n" for van, stops in collections.Counter(a["van"] for a in agents).items())


def measure(command):
    """Returns the median milliseconds of some runs, and the peak megabytes of one more."""
    times = []
    while len(times) < 3 or sum(times) < 3:
        start = time.perf_counter()
        subprocess.run(command, check=True, stdout=subprocess.DEVNULL)
        times.append(time.perf_counter() - start)
    peak = subprocess.run(["time", "-f", "%M", *command], check=True, capture_output=True).stderr
    return 1000 * statistics.median(times), int(peak) / 1024


program, folder = sys.argv[1:3]
if not os.path.exists(folder):
    write_books(folder, float(sys.argv[3]) if len(sys.argv) > 3 else 0)
for arguments in (["plan", folder, *PLAN], ["demand", folder]):
    print("{:6} {:8.1f} ms {:6.1f} MB".format(arguments[0], *measure([program, *arguments])))
print("{:6} {:8.1f} ms {:6.1f} MB".format("short", *measure([program, "plan", folder, *SHORT_PLAN])))
write_limits(folder)
try:
    print("{:6} {:8.1f} ms {:6.1f} MB".format("limits", *measure([program, "plan", folder, *PLAN])))
finally:
    os.remove(f"{folder}/limits.csv")
    os.remove(f"{folder}/vans.csv")
