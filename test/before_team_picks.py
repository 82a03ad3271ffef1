#!/usr/bin/env python3
"""Starts the built server on data from the last release that saved a pick as a side, and let
people share a name.

That release wrote before_team_picks.tar.gz. Its people are Admin (admin@), Ann (ann@), Bo (bo@) and a
second Ann (ann.b@), who has no sheet.
- Week 1: Bears at Lions is locked, with no picks. In Jets at Bills, on 2, Ann has the Jets and Bo
  has the Bills.
- Week 2: on 1, Ann's Texans have beaten Bo's Colts. On 2, Bo has the Saints. Ann picked the Rams,
  who were then edited to the Eagles, so that release showed her the Eagles.
"""
from built_server import restore_data, running, signed_in


def picks(player, week):
    own = player.call("sheets/mine", week_id=week)
    matchups = {game["id"]: game["matchup"] for game in own["games"]}
    return [matchups[line["game_id"]].get(line.get("side")) for line in own["lines"]]


def points(player):
    return {it["week"]["name"]["title"]: it["points"] for it in player.call("sheets/summaries")}


def still_to_pick(admin, week):
    return [player["name"] for player in admin.call("still_to_pick/list", week_id=week)["players"]]


def last_game(admin, week):
    return max(admin.call("sheets/mine", week_id=week)["games"], key=lambda game: game["id"])


def edit_last_game(admin, week, away, home):
    game = last_game(admin, week)
    edited = dict(was=game["matchup"], now=dict(game["matchup"], away=away, home=home))
    admin.call("games/change", week_id=week, id=game["id"], edited=edited)


restore_data("before_team_picks")

with running():
    admin, ann, bo = map(signed_in, ["admin", "ann", "bo"])
    one, two = (week["id"] for week in admin.call("weeks/list"))
    assert (picks(ann, one), picks(bo, one)) == ([None, "Jets"], [None, "Bills"])
    assert (picks(ann, two), picks(bo, two)) == (["Texans", "Eagles"], ["Colts", "Saints"])

    edit_last_game(admin, one, "Buffalo Bills", "NY Jets")
    edit_last_game(admin, two, "Saints", "Rams")
    assert (picks(ann, two), picks(bo, two)) == (["Texans", None], ["Colts", "Saints"])

    # An old pick counts as made, even while its team is out. This Ann is the one with no sheet.
    assert still_to_pick(admin, one) == still_to_pick(admin, two) == ["Admin", "Ann"]

    # Saving the sheet again keeps an old pick whose team is out.
    slot = dict(game_id=last_game(admin, two)["id"], number=2)
    ann.call("sheets/swap", week_id=two, swaps=[dict(first=slot, second=slot)])

with running():
    assert (picks(ann, one), picks(bo, one)) == ([None, "NY Jets"], [None, "Buffalo Bills"])
    admin.call("games/lock_now", seen=last_game(admin, one))
    admin.call("games/set_outcome", seen=last_game(admin, one), outcome={"won": "home"})
    assert (points(ann), points(bo)) == ({"Week 1": 2, "Week 2": 1}, {"Week 1": 0, "Week 2": 0})

    edit_last_game(admin, two, "Saints", "Eagles")
    assert (picks(ann, two), picks(bo, two)) == (["Texans", "Eagles"], ["Colts", "Saints"])

with running(admin="second"):
    assert signed_in("second").call("account/my_name") == "Admin 2"
    other_ann = signed_in("ann.b")
    for player in (ann, other_ann):
        assert player.call("account/rename", change=dict(was="Ann", now="Ann")) == "Ann"
        player.call("sheets/pick", week_id=two, game_id=last_game(admin, two)["id"], team="Saints")
        assert picks(player, two)[1] == "Saints"

    other_ann.call("account/rename", change=dict(was="Ann", now="Ann B"))
    refusal = other_ann.call("account/rename", status=400, change=dict(was="Ann B", now="Ann"))
    assert refusal["message"] == "Someone already has that name. Add an initial or a surname."
