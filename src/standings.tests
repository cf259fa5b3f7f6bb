import ./records { Correction, Recorded, SwimOffFinish }

fn swam(time: Time) -> Result? { Result { recorded: Recorded { time: time } } }

fn swam_off(time: Time, finish: Int, entry: Int = 9) -> Result? {
  Result { recorded: Recorded { time: time }, swim_offs: [SwimOffFinish { entry, finish }] }
}

fn board(results: [Result?], final_size: FinalSize) -> Text {
  positions(results, final_size).map(it => "{it.place else 0} {it.status.name}").join(", ")
}

expect board([], 8) == ""
expect board([swam(30), swam(10), swam(20)], 2) == "3 out, 1 in_final, 2 in_final"
expect board([swam(30), swam(10)], 8) == "2 in_final, 1 in_final"

test "only a tie for the last place needs a swim-off" {
  expect board([swam(10), swam(10), swam(20)], 2) == "1 in_final, 1 in_final, 3 out"
  expect board([swam(10), swam(20), swam(20)], 1) == "1 in_final, 2 out, 2 out"
  expect board([swam(20), swam(10), swam(20)], 2) == "2 swim_off, 1 in_final, 2 swim_off"
  expect board([swam(10), swam(10), swam(10)], 2) == "1 swim_off, 1 swim_off, 1 swim_off"
}

test "a swim-off settles a tie, until someone who didn't swim in it joins the tie" {
  (winner, loser) = (swam_off(10, 1), swam_off(10, 2))
  expect board([loser, winner], 1) == "2 out, 1 in_final"
  expect board([loser, winner, each(swam(10), swam_off(10, 1, entry: 5))], 1)
    == "1 swim_off, 1 swim_off, 1 swim_off"
  expect board([swam_off(9, 2), winner], 1) == "1 in_final, 2 out"
}

test "finishes in two different swim-offs don't break a tie" {
  expect board([swam_off(10, 1, entry: 5), swam_off(10, 2)], 1) == "1 swim_off, 1 swim_off"
}

// Each pair is a swim-off's entry and this swimmer's finish in it.
fn swam_in(finishes: [(Int, Int)]) -> Result? {
  swim_offs = finishes.map(((entry, finish)) => SwimOffFinish { entry, finish })
  Result { recorded: Recorded { time: 10 }, swim_offs }
}

test "a tie goes by the newest swim-off that all of it swam in" {
  (ada, bea) = (swam_in([(5, 1), (7, 2), (9, 1)]), swam_in([(5, 2), (7, 1)]))
  expect board([ada, bea], 1) == "2 out, 1 in_final"
  expect board([ada, bea, swam_in([(5, 3), (9, 2)])], 1) == "1 in_final, 2 out, 3 out"
  expect board([ada, bea, swam_in([(9, 2)])], 1) == "1 swim_off, 1 swim_off, 1 swim_off"
}

test "a lane with no time, a disqualified one and an unofficial one take no place" {
  results: [Result?] = [
    Result { recorded: Recorded { time: 5 }, disqualification: 3 },
    Result { recorded: Recorded { time: none } },
    none,
    swam(10),
  ]
  expect board(results, 1) == "0 disqualified, 0 no_time, 0 waiting, 1 in_final"
}

test "the newest correction gives the time" {
  corrections: List<Correction> = [
    Correction { entry: 2, time: 5 },
    Correction { entry: 4, time: 20 },
  ]
  expect board([Result { recorded: Recorded { time: 1 }, corrections }, swam(10)], 1)
    == "2 out, 1 in_final"
}
