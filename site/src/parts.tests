import ./helpers { rung }
import ./rows { TouchRows }

fn parts_of(rows: [Str]) -> List<(Int, Int)> {
  find(TouchRows(rung(rows)).complete).map(part => (part.from, part.to))
}

expect parts_of(["1234", "1234"]) == [(0, 2)]
expect parts_of(["2143", "1234", "2413"]) == [(0, 3)]
expect parts_of(["1234", "123", "2143", "", "2413", "1234"]) == [(0, 1), (1, 3), (3, 4)]
