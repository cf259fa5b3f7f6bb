#!/usr/bin/env python3
"""Holds a meet of 30 events, one with 300 swimmers, and reads it back after a kill."""
import json, tempfile, time
from built_server import serving


def hold_event(referee, meet, heats):
    """Each swimmer is faster than the last, so every heat moves everyone before it."""
    lines = [f"{h},{l},Swimmer {h}-{l},Club {l}" for h in range(1, heats + 1) for l in range(1, 11)]
    event = referee.call(
        "setup/add_event", meet_id=meet, name="100 Free", final_size=8, start_list="\n".join(lines)
    )
    for heat in range(1, heats + 1):
        for lane in range(1, 11):
            referee.call(
                "timing/enter",
                event_id=event,
                spot={"heat": heat, "lane": lane},
                swimmer=f"Swimmer {heat}-{lane}",
                typed={"pad": str(5900 - heat * 10 - lane)},
            )
        ruling = {"confirm_heat": heat}
        referee.call("rulings/sign", event_id=event, ruling=ruling, seen=heat * 11 - 1, reason="Checked")


def timed(referee, name, /, **arguments):
    start = time.monotonic()
    result = referee.call(name, **arguments)
    print(f"{name}: {time.monotonic() - start:.3f} s, {len(json.dumps(result)) // 1000} KB")
    return result


with tempfile.TemporaryDirectory() as folder:
    with serving(folder) as referee:
        meet = referee.call("setup/add_meet", name="Nationals", date="2027-03-01")
        for heats in [30] + [3] * 29:
            hold_event(referee, meet, heats)
        ruling = {"relist": [{"heat": 30, "lane": 10}, "é" * 100, "ü" * 100]}
        timed(referee, "rulings/sign", event_id=1, ruling=ruling, seen=330, reason="Entry form")
        second = {"heat": 30, "lane": 9}
        for seen, ruling in enumerate([{"declare": []}, {"withdraw": second}, {"declare": []}], 331):
            timed(referee, "rulings/sign", event_id=1, ruling=ruling, seen=seen, reason="Agreed")

    with serving(folder) as referee:
        board = timed(referee, "events/board", id=1)
        assert [lane["position"]["place"] for lane in board["lanes"]] == list(range(300, 0, -1))
        winner = board["lanes"][-1]
        assert (winner["swimmer"], winner["club"]) == ("é" * 100, "ü" * 100)
        assert winner["entered_as"] == "Swimmer 30-10"
        assert [lane.get("final_lane") for lane in board["lanes"][-10:]] == [None, 8, 1, 7, 2, 6, 3, 5, None, 4]
        first = timed(referee, "finals/start_list", event_id=1, number=1)
        assert first["lanes"][4]["finalist"]["swimmer"] == "Swimmer 30-9"
        assert first["superseded"]["entry"] == 333
        story = timed(referee, "story/of_swim", event_id=1, spot={"heat": 1, "lane": 10})
        places = [chapter["move"]["after"]["place"] for chapter in story["chapters"][:-1]]
        assert places == list(range(291, 0, -10))
        assert len(timed(referee, "meets/overview", id=meet)["swims"]) == 300 + 29 * 30

        timed(referee, "rulings/preview", event_id=1, ruling={"resize": 10}, seen=334)
        timed(referee, "rulings/sign", event_id=1, ruling={"resize": 10}, seen=334, reason="Ten lanes")
        resized = timed(referee, "events/board", id=1)
        assert [lane["position"]["place"] for lane in resized["lanes"]] == list(range(300, 0, -1))
        assert sum(lane["position"]["status"] == "in_final" for lane in resized["lanes"]) == 10
        second = timed(referee, "finals/start_list", event_id=1, number=2)
        assert len(second["lanes"]) == 8 and second["superseded"]["entry"] == 335
