import ./filters { Filter }
import ./helpers { judged }
import ./made_up_ringing { Fault, Ringing, late }
import ./measures { usual_error }

// These lie so near a tilted beat that scatter decides, and drawn bands seldom come that close.
test "small habits in the front two of five bells very seldom pass for a lilt" {
  set_time_limit(120s)
  at_hand = Filter { stroke: :hand }
  misread = List.filled_by(1000, seed => seed).count(seed => {
    (side, size) = ([-1, 1][seed % 2], 21 + seed / 2 % 8)
    faults = late([1], size * side) + [Fault { bell: 2, ms: 20 * side, situation: at_hand }]
    strikes = Ringing { bell_count: 5, row_count: 240, scatter: 10.0, faults }.ring(seed: seed)
    usual_error(judged(strikes), at_hand.narrowed(:bell(1))) * side < 10
  })

  expect misread <= 5
}

test "two small habits at one end of five bells don't pass for a lilt in 200 touches" {
  set_time_limit(120s)
  ringing = Ringing {
    bell_count: 5,
    row_count: 240,
    first_pace: 240,
    last_pace: 240,
    pause: 0,
    scatter: 10.0,
    faults: late([1], 23) + [Fault { bell: 2, ms: 20, situation: Filter { stroke: :hand } }],
  }

  missed = List.filled_by(200, seed => seed).filter(seed => {
    usual_error(judged(ringing.ring(seed: seed)), Filter { bell: 1, stroke: :hand }) < 10
  })

  expect missed.is_empty()
}
