// The made-up practices that come with the page.
import ./bands { Band, Ringer }
import ./filters { Filter }
import ./recording { Recording }
import ./rows { Strike }

pub table Sample | title: Str         | note: Str {
  tuesday        | "Tuesday practice" | "Plain Bob Major. A decent band, with a few old habits."
  learners       | "Learners’ night"  | "Grandsire Doubles. Slow, brave, and all over the place."
  runaway        | "The runaway"      | "Stedman Triples. They gallop off together, and strike it beautifully."
  cathedral      | "Cathedral ten"    | "Grandsire Caters. Fine ringing, whose faults take some finding."
}

pub fn Sample.band(self) -> Band {
  match self {
    :tuesday => tuesday_band()
    :learners => learners_band()
    :runaway => runaway_band()
    :cathedral => cathedral_band()
  }
}

pub fn Sample.strikes(self) -> List<Strike> { @band().ring(1 + Int(self)) }

pub fn Sample.recording(self) -> Recording {
  Recording { name: @title, times: :usable(@strikes()), ringers: @band().names() }
}

fn tuesday_band() -> Band {
  Band {
    method: :plain_bob_major,
    courses: 2,
    paces: [226.0, 217.0, 221.0, 209.0, 212.0, 204.0],
    pause: 0.9,
    ringers: [
      Ringer { name: "Maud", scatter: 14.0, lean: -46.0, situation: Filter { place: 1 } },
      Ringer { name: "Tom", scatter: 15.0 },
      Ringer { name: "Priya", scatter: 14.0, lean: -26.0 },
      Ringer { name: "Arthur", scatter: 16.0, lean: 48.0, situation: Filter { stroke: :back } },
      Ringer { name: "Bea", scatter: 15.0, lean: 58.0, situation: Filter { after: 8 } },
      Ringer { name: "Kofi", scatter: 11.0 },
      Ringer { name: "Ines", scatter: 14.0, lean: -32.0, situation: Filter { stroke: :hand } },
      Ringer { name: "Walter", scatter: 16.0, lean: 52.0, situation: Filter { place: 8 } },
    ],
    mishaps: [:missed(41, 3), :doubled(118, 8), :missed(119, 2), :missed(187, 5)],
  }
}

fn learners_band() -> Band {
  Band {
    method: :grandsire_doubles,
    courses: 6,
    paces: [292.0, 305.0, 288.0, 310.0, 318.0, 296.0, 304.0],
    pause: 1.2,
    ringers: [
      Ringer { name: "Ollie", scatter: 30.0, lean: -68.0, situation: Filter { stroke: :back } },
      Ringer { name: "Nell", scatter: 26.0, lean: 85.0, situation: Filter { place: 1 } },
      Ringer { name: "Sam", scatter: 42.0 },
      Ringer { name: "Yusuf", scatter: 24.0, lean: -72.0, situation: Filter { after: 2 } },
      Ringer { name: "Hattie", scatter: 25.0, lean: 44.0 },
      Ringer { name: "Maud", scatter: 13.0 },
    ],
    mishaps: [
      :missed(23, 1), :missed(24, 1), :doubled(57, 3), :missed(88, 4), :doubled(89, 2),
      :missed(89, 3), :missed(90, 3), :doubled(141, 1), :missed(166, 2),
    ],
  }
}

fn runaway_band() -> Band {
  names = ["Jo", "Fran", "Dev", "Alice", "Rhys", "Mina", "Colin", "Grace"]
  Band {
    method: :stedman_triples,
    courses: 2,
    paces: [250.0, 244.0, 205.0, 196.0, 168.0],
    pause: 1.0,
    ringers: names.map(name => Ringer { name, scatter: 6.0 }),
  }
}

fn cathedral_band() -> Band {
  Band {
    method: :grandsire_caters,
    courses: 3,
    paces: [196.0, 192.0, 194.0, 190.0, 191.0],
    pause: 1.0,
    ringers: [
      Ringer { name: "Edith", scatter: 9.0 },
      Ringer { name: "Marcus", scatter: 10.0, lean: -30.0, situation: Filter { after: 9 } },
      Ringer { name: "Lin", scatter: 8.0 },
      Ringer {
        name: "Hugh",
        scatter: 10.0,
        lean: 38.0,
        situation: Filter { stroke: :hand, place: 1 },
      },
      Ringer { name: "Rosa", scatter: 9.0 },
      Ringer { name: "Anil", scatter: 10.0, lean: -21.0, situation: Filter { stroke: :back } },
      Ringer { name: "Clare", scatter: 8.0 },
      Ringer { name: "Ben", scatter: 10.0, lean: 28.0, situation: Filter { place: 9 } },
      Ringer { name: "Freya", scatter: 11.0, lean: 36.0, situation: Filter { after: 7 } },
      Ringer { name: "George", scatter: 7.0 },
    ],
    mishaps: [:doubled(204, 10)],
  }
}
