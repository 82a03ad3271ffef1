#!/usr/bin/env python3
"""Plays a whole season through the built server, and compares its table with plain sums."""
import random, re, time
from concurrent.futures import ThreadPoolExecutor
from built_server import PASSWORD, Client, running, signed_in

PLAYERS, WEEKS, GAMES, TOTAL = 40, 18, 16, 44


def mailed_code(email):
    for _ in range(600):
        with open("server.log") as log:
            if found := re.search(re.escape(email) + r".*?mail: +(\w+-\w+-\w+)\n", log.read(), re.S):
                return found[1]
        time.sleep(0.05)
    raise TimeoutError(f"no code was mailed to {email}")


def join(number):
    client = Client(number)
    details = dict(name=f"p{number}", email=f"p{number}@example.com", password=PASSWORD)
    client.call("account/join", code=None, **details)
    client.call("account/join", code=mailed_code(details["email"]), **details)
    return client


def fill_in(player, week, number):
    """Picks at random and reverses the numbers. Returns the points if every home team wins."""
    games = player.call("sheets/mine", week_id=week)["games"]
    sides = random.Random(f"{player.number} {number}").choices(["away", "home"], k=GAMES)
    for game, side in zip(games, sides):
        player.call("sheets/pick", week_id=week, game_id=game["id"], team=game["matchup"][side])
    slots = [dict(game_id=game["id"], number=place + 1) for place, game in enumerate(games)]
    swaps = [dict(first=slots[i], second=slots[-1 - i]) for i in range(GAMES // 2)]
    player.call("sheets/swap", week_id=week, swaps=swaps)
    return sum(GAMES - place for place, side in enumerate(sides) if side == "home")


def guess(player, tiebreaker):
    """Returns how far off the guess will be."""
    week, game = tiebreaker["week_id"], tiebreaker["game_id"]
    points = 5 * player.number
    player.call("sheets/guess", week_id=week, game_id=game, shown=tiebreaker["matchup"], points=points)
    return abs(points - TOTAL)


def still_to_pick(admin, week):
    return [player["name"] for player in admin.call("still_to_pick/list", week_id=week)["players"]]


def play_week(admin, players, number, pool):
    week = admin.call("weeks/add", name=dict(title=f"Week {number}", season=2026))
    for i in range(GAMES):
        matchup = dict(away=f"Away {i}", home=f"Home {i}", kickoff="2999-01-01T00:00:00Z")
        admin.call("games/add", week_id=week, matchup=matchup)
    admin.call("tiebreakers/choose", seen=admin.call("sheets/mine", week_id=week)["games"][-1], replacing=None)
    tiebreaker = admin.call("sheets/mine", week_id=week)["tiebreaker"]
    misses = list(pool.map(lambda player: guess(player, tiebreaker), players))
    assert still_to_pick(admin, week) == ["Admin"] + [f"p{player.number}" for player in players]
    points = list(pool.map(lambda player: fill_in(player, week, number), players))
    began = time.monotonic()
    assert still_to_pick(admin, week) == ["Admin"]
    if number == WEEKS:
        print(f"Still to pick took {(time.monotonic() - began) * 1000:.0f} ms.")
    for game in admin.call("sheets/mine", week_id=week)["games"]:
        admin.call("games/lock_now", seen=game)
    for game in admin.call("sheets/mine", week_id=week)["games"]:
        admin.call("games/set_outcome", seen=game, outcome={"won": "home"})
    tiebreaker = admin.call("sheets/mine", week_id=week)["tiebreaker"]
    admin.call("tiebreakers/set_total", seen=tiebreaker, total={"scored": TOTAL})
    nearest = min(miss for earned, miss in zip(points, misses) if earned == max(points))
    return [(earned, earned == max(points) and miss == nearest) for earned, miss in zip(points, misses)]


def play_season():
    admin = signed_in("admin")
    with ThreadPoolExecutor(8) as pool:
        players = [join(number) for number in range(1, PLAYERS + 1)]
        weeks = [play_week(admin, players, number, pool) for number in range(1, WEEKS + 1)]

    began = time.monotonic()
    entries = admin.call("tables/season", year=None)["entries"]
    print(f"The season's table took {(time.monotonic() - began) * 1000:.0f} ms.")
    found = {entry["name"]: [(it["points"], it["is_win"]) for it in entry["results"]] for entry in entries}
    assert found == {f"p{i + 1}": list(results) for i, results in enumerate(zip(*weeks))}
    assert any((max(week)[0], False) in week for week in weeks), "no week needed its tiebreaker"


with running():
    play_season()
