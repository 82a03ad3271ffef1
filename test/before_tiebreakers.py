#!/usr/bin/env python3
"""Starts the built server on data from the last release that had no tiebreakers.

That release wrote before_tiebreakers.tar.gz. Ann and Bo have picked every home team, and Eli has no
sheet.
- Week 1: the Texans have beaten the Colts.
- Week 2: Bears at Lions is locked. Jets at Bills and Rams at Saints are open.
"""
from built_server import restore_data, running, signed_in


def winners(player, week):
    entries = player.call("tables/season", year=None)["entries"]
    return sorted(it["name"] for it in entries for r in it["results"] if r["week_id"] == week and r["is_win"])


def guesses(player, week):
    return {it["name"]: it.get("guess") for it in player.call("tables/week", week_id=week)["entries"]}


restore_data("before_tiebreakers")

with running():
    admin, ann, eli = map(signed_in, ["admin", "ann", "eli"])
    one, two = (week["id"] for week in admin.call("weeks/list"))
    assert winners(ann, one) == ["Ann", "Bo"]
    assert not any(it["needs_guess"] for it in ann.call("sheets/summaries"))

    before = ann.call("sheets/mine", week_id=two)
    bears, jets, rams = before["games"]
    refusal = admin.call("tiebreakers/choose", status=400, seen=bears, replacing=None)
    assert refusal["message"] == "Bears at Lions has kicked off, so it can't be the tiebreaker."

    # An earlier release's page doesn't say whether it asked.
    refusal = admin.call("tiebreakers/choose", status=400, seen=jets, replacing=None)
    assert refusal["message"].startswith("This week has begun, so choosing a tiebreaker is now final.")
    admin.call("tiebreakers/choose", seen=jets, replacing=None, agreed_final=True)
    refusal = admin.call("tiebreakers/choose", status=400, seen=rams, replacing=jets["id"])
    assert refusal["message"] == "This week has begun, so its tiebreaker can't be moved or cleared."

    # No page would send these.
    shown = dict(week_id=two, game_id=jets["id"], shown=jets["matchup"])
    for points in (-1, 201, 41.5):
        eli.call("sheets/guess", status=400, points=points, **shown)
    assert guesses(ann, two) == {"Ann": None, "Bo": None}

    eli.call("sheets/guess", points=40, **shown)
    ann.call("sheets/guess", points=200, **shown)
    assert guesses(ann, two) == {"Ann": None, "Bo": None, "Eli": None}
    season = {it["name"]: it["results"] for it in ann.call("tables/season", year=None)["entries"]}
    assert season["Eli"] == [dict(week_id=two, points=0, is_win=False)]

with running():
    assert ann.call("sheets/mine", week_id=two)["lines"] == before["lines"]
    admin.call("games/lock_now", seen=jets)
    assert guesses(admin, two) == {"Ann": 200, "Bo": None, "Eli": 40}
    tiebreaker = admin.call("sheets/mine", week_id=two)["tiebreaker"]
    for total, status in [(-1, 400), (201, 400), (200, 200)]:
        admin.call("tiebreakers/set_total", status=status, seen=tiebreaker, total={"scored": total})
    assert winners(ann, one) == ["Ann", "Bo"]
