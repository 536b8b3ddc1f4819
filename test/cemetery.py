"""Makes up a cemetery: a register, and worn stones whose owners are known."""
import random
import sys

GIVEN = {
    "John": "JNO", "William": "WM", "Thomas": "THOS", "James": "JAS", "George": "GEO",
    "Charles": "CHAS", "Richard": "RICHD", "Samuel": "SAML", "Henry": "HY", "Robert": "ROBT",
    "Elizabeth": "ELIZTH", "Margaret": "MARGT", "Mary": "MARY", "Ann": "ANNE", "Jane": "JANE",
    "Sarah": "SARA", "Hannah": "HANH", "Emma": "EMMA", "Alice": "ALICE", "Martha": "MARTHA",
}
STARTS = "Ash Black Brad Brook Clay Cole Fair Green Hart Haw Kirk Lang Mars New Oak Pen Red Stan Thorn Whit".split()
ENDS = ["", *"by den er field ford ham ley man more ridge shaw son ton well wick wood worth".split()]
MONTHS = "JANUARY FEBRUARY MARCH APRIL MAY JUNE JULY AUGUST SEPTEMBER OCTOBER NOVEMBER DECEMBER".split()
ALIKE = dict(zip("CGOEFPRBIHNU38561", "GCQFERPRLNHV83687"))


def person(rng, number):
    year, age = rng.randint(1750, 1920), rng.randint(1, 90)
    return {
        "id": f"P{number}",
        "given": " ".join(rng.sample(sorted(GIVEN), rng.choice([1, 1, 1, 2]))),
        "surname": rng.choice(STARTS) + rng.choice(ENDS),
        "born": (year - age - 1, 12, rng.randint(1, 28)) if rng.random() < 0.3 else None,
        "died": (year, rng.randint(1, 11), rng.randint(1, 28)),
        "age": age,
    }


def write_register(path, people):
    def iso(date):
        return "%d-%02d-%02d" % date if date else ""

    with open(path, "w") as out:
        out.write("id,given,surname,born,died,age\n")
        for p in people:
            out.write(f"{p['id']},{p['given']},{p['surname']},{iso(p['born'])},{iso(p['died'])},{p['age']}\n")


def carve(rng, p):
    year, month, day = p["died"]
    first = p["given"].split()[0]
    month = MONTHS[month - 1][: rng.choice([3, 9])]
    dates = [f"DIED {day} {month} {year}", f"WHO DIED {month} {day} {year}", f"D {year}"]
    if p["born"]:
        dates.append(f"{p['born'][0]} {year}")
    return [
        rng.choice(["IN MEMORY OF", "SACRED TO THE MEMORY OF", "HERE RESTS", "OUR BELOVED"]),
        f"{rng.choice([p['given'], p['given'], GIVEN[first]])} {p['surname']}".upper(),
        rng.choice(dates),
        rng.choice([f"AGED {p['age']} YEARS", f"AGED {p['age']}", "THY WILL BE DONE"]),
    ]


def weather(rng, line, wear):
    """Loses runs of letters, misjudges their widths, and doubts or misreads a few others."""
    out, at = "", 0
    while at < len(line):
        letter, roll, width = line[at], rng.random(), 1
        if roll < wear:
            width = min(rng.randint(1, 6), len(line) - at)
            out += f"[{max(1, width + rng.choice([-1, 0, 0, 1]))}]"
        elif letter in ALIKE and roll < wear + 0.08:
            out += "(%s/%s)" % tuple(sorted([letter, ALIKE[letter]]))
        elif letter in ALIKE and roll < wear + 0.1:
            out += ALIKE[letter]
        else:
            out += letter
        at += width
    return out


def write_stones(path, rng, people):
    """Each stone is named after its owner's id."""
    with open(path, "w") as out:
        for p in people:
            wear = rng.choice([0.05, 0.1, 0.2])
            out.write("\n".join([f"== {p['id']}"] + [weather(rng, line, wear) for line in carve(rng, p)]) + "\n")


def write_families(out, rng, people, count, size):
    """Most people after a stone's first have its surname, and leave it out. Returns each stone's
    owners."""
    by_surname, stones = {}, []
    for p in people:
        by_surname.setdefault(p["surname"], []).append(p)

    for first in rng.sample(people, count):
        kin = by_surname[first["surname"]]
        owners = [first] + [rng.choice(rng.choice([kin, kin, people])) for _ in range(size - 1)]
        out.write(f"== {first['id']}\n")
        for at, p in enumerate(owners):
            lines, wear = carve(rng, p), rng.choice([0, 0.05, 0.1])
            if at > 0:
                lines[0] = "ALSO"
                relation = rng.choice(["HIS WIFE", "SON OF THE ABOVE", ""])
                if p["surname"] == first["surname"]:
                    lines[1] = f"{p['given']} {relation}"
                elif relation:
                    lines[1] = f"{p['given']} WIFE OF {rng.choice(people)['given']} {p['surname']}"
            lines = [weather(rng, line.upper(), wear) for line in lines]
            out.write("\n".join(lines if lines[0] == "ALSO" else ["--"] + lines) + "\n")
        stones.append([p["id"] for p in owners])
    return stones


def muddle(rng, p, relative):
    """One person's name with a date of a relative's, which may be read as a birth or a death."""
    year, month, day = rng.choice([relative["died"], relative["born"] or relative["died"]])
    date = rng.choice([f"{day} {MONTHS[month - 1]} {year}", f"{day}.{month}.{year}", f"{year}"])
    label, end = rng.choice(["", "", "DIED", "BORN"]), rng.choice(["", "[...]", "[...]"])
    return [weather(rng, f"{p['given']} {p['surname']}".upper(), 0.05), f"{label} {date} {end}"]


def misattribute(rng, p, namesake):
    """A stone that gives a relative the surname of its owner's namesake, and has an age in months."""
    lines = [f"{p['given']} {p['surname']}", f"DAUGHTER OF JOHN {namesake['surname']}"]
    date = f"DIED {p['died'][0] // 100}[2] AGED {namesake['age']} MONTHS"
    return [weather(rng, line.upper(), 0.02) for line in lines] + [date]


def write_trial(entries, stones, families):
    """Writes register.csv and stones.txt. Half the stones are worn, and half are muddled. The
    family stones come after those, and then one in eight more that name a relative."""
    rng = random.Random(entries)
    people = [person(rng, number) for number in range(entries)]
    write_register("register.csv", people)
    write_stones("stones.txt", rng, rng.sample(people, stones // 2))
    with open("stones.txt", "a") as out:
        for p in rng.sample(people, stones - stones // 2):
            relative = rng.choice([other for other in people if other["surname"] == p["surname"]])
            out.write("\n".join([f"== {p['id']}"] + muddle(rng, p, relative)) + "\n")
        write_families(out, rng, people, families, 4)
        for p in rng.sample(people, stones // 8):
            namesakes = [other for other in people if other["given"] == p["given"]]
            namesake = max(namesakes, key=lambda other: len(other["surname"]))
            out.write("\n".join([f"== {p['id']}"] + misattribute(rng, p, namesake)) + "\n")


if __name__ == "__main__":
    write_trial(*map(int, sys.argv[1:]))
