#!/usr/bin/env python3
"""Simulates a year at 200 sites, and compares the estimates with what was really turned away.

Pickups come after each day's deliveries, and there's one size, so the model's assumptions hold.
"""
import csv
import datetime
import os
import random
import subprocess

SITES, DAYS, DOORS = 200, 364, 20
EFFECTS = [1.3, 1.2, 1.1, 1.0, 1.0, 0.6, 0.0]
random.seed(1)


def poisson(rate):
    count, clock = 0, random.expovariate(1)
    while clock < rate:
        count, clock = count + 1, clock + random.expovariate(1)
    return count


lost = {}
with open("doors.csv", "w") as doors, open("log.csv", "w") as log:
    doors.write("site,compartment,size\n")
    log.write("time,site,compartment,event\n")
    for number in range(SITES):
        site, level = f"site{number}", 5 + 12 * number / SITES
        doors.writelines(f"{site},{door},M\n" for door in range(DOORS))
        free, held, lost[site] = list(range(DOORS)), [], 0
        for day in range(DAYS):
            date = datetime.date(2026, 1, 5) + datetime.timedelta(day)
            demand = poisson(level * EFFECTS[day % 7])
            lost[site] += max(demand - len(free), 0)
            for _ in range(min(demand, len(free))):
                held.append(free.pop())
                log.write(f"{date}T10:00Z,{site},{held[-1]},deposit\n")
            for door in [door for door in held if random.random() < 0.6]:
                held.remove(door)
                free.append(door)
                log.write(f"{date}T18:00Z,{site},{door},pickup\n")

command = [os.environ["PROGRAM"], "doors.csv", "log.csv", "--csv"]
rows = list(csv.DictReader(subprocess.check_output(command, text=True).splitlines()))
assert sorted(row["site"] for row in rows) == sorted(lost)
assert all(row["kind"] == "estimate" for row in rows)

estimated, actual = sum(float(row["lost"]) for row in rows), sum(lost.values())
print(f"estimated {estimated:.0f}, really lost {actual}")
assert abs(estimated / actual - 1) < 0.03

worst_quarter = sorted(lost, key=lost.get)[-SITES // 4:]
assert all(row["site"] in worst_quarter for row in rows[:10])

# Now each site lists a door that never worked, and all are closed on Sundays, when nothing comes.
with open("doors.csv", "a") as doors, open("outages.csv", "w") as outages:
    outages.write("site,compartment,from,to\n")
    for site in lost:
        doors.write(f"{site},broken,M\n")
        outages.write(f"{site},broken,,\n")
    for day in range(6, DAYS, 7):
        date = datetime.date(2026, 1, 5) + datetime.timedelta(day)
        outages.write(f",,{date},{date}\n")

output = subprocess.check_output(command + ["--outages", "outages.csv"], text=True)
with_outages = {row["site"]: row for row in csv.DictReader(output.splitlines())}
for row in rows:
    found = with_outages[row["site"]]
    assert int(found["days"]) == DAYS - DAYS // 7
    assert (found["seen"], found["lost"]) == (row["seen"], row["lost"])
    assert found["outage_days"] == found["full_days"]

# Now the vans hold only as many parcels as a site has working doors.
command += ["--outages", "outages.csv", "--daily-limit"]
output_within = subprocess.check_output(command + [str(DOORS)], text=True)
limited = {row["site"]: row for row in csv.DictReader(output_within.splitlines())}
for site, uncut in with_outages.items():
    found = limited[site]
    assert all(found[name] == uncut[name] for name in ["days", "full_days", "seen", "kind"])
    assert 0 <= float(found["lost"]) <= float(uncut["lost"])
    assert float(found["demand"]) <= DOORS * int(found["days"])

assert sum(float(row["lost"]) for row in limited.values()) < estimated
assert subprocess.check_output(command + ["1000"], text=True) == output
