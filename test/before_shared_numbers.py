#!/usr/bin/env python3
"""Starts the built server on data from the last release in which a sheet that wasn't begun always
followed the kickoffs.

That release wrote before_shared_numbers.tar.gz. Each week had the Lions and the Saints on Sunday and
the Bills on Monday, and then the Eagles were added on Thursday. Dee has no sheet.
- Week 1: Ann picked the first three before the Eagles were added.
- Week 2: nobody has a sheet.
"""
from built_server import numbered, restore_data, running, signed_in

restore_data("before_shared_numbers")

with running():
    admin, ann, dee = map(signed_in, ["admin", "ann", "dee"])
    one, two = (week["id"] for week in admin.call("weeks/list"))
    assert numbered(ann, one) == "Lions Saints Bills Eagles"
    assert numbered(dee, one) == numbered(dee, two) == "Eagles Lions Saints Bills"

    on_wednesday = dict(away="Colts", home="Texans", kickoff="2999-09-04T20:00:00Z")
    for week in (one, two):
        admin.call("games/add", week_id=week, matchup=on_wednesday)

with running():
    assert numbered(ann, one) == "Lions Saints Bills Eagles Texans"
    assert numbered(dee, one) == "Eagles Lions Saints Bills Texans"
    assert numbered(ann, two) == numbered(dee, two) == "Texans Eagles Lions Saints Bills"
