#!/usr/bin/env python3
"""Starts the built server on data from the last release before its reading of sheets was tidied.
That's the first release in which a week holds the numbers of the sheets that aren't begun.

That release wrote before_tidying.tar.gz. Jets at Bills was the only game of Week 1, and is its
tiebreaker. Ann picked the Jets and guessed 41. Cowboys at Eagles, which kicks off earlier, was added
after that. Bo has no sheet.
"""
from built_server import numbered, restore_data, running, signed_in


def picks_and_guess(player, week):
    own = player.call("sheets/mine", week_id=week)
    return [line.get("side") for line in own["lines"]], own.get("guess")


restore_data("before_tidying")

with running():
    ann, bo = map(signed_in, ["ann", "bo"])
    (week,) = (week["id"] for week in ann.call("weeks/list"))
    assert numbered(ann, week) == numbered(bo, week) == "Bills Eagles"
    assert picks_and_guess(ann, week) == (["away", None], 41)
    assert picks_and_guess(bo, week) == ([None, None], None)

    (entry,) = bo.call("tables/week", week_id=week)["entries"]
    assert (entry["name"], entry["shown"], entry.get("guess")) == ("Ann", [None, None], None)
