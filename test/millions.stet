// Times encoding and decoding invented results, outcomes, ratings, timings and standings, and
// checks the answers. Its argument, if it has one, is how many milliseconds each kind may take.
// speed.sh gives that to an optimized build.
import random
import regatta_keys { Descending, RaceResult, Sortable, append, decode }

const count = 5_000_000

const classes: List<Text> = [
  "49er",
  "Flying Fifteen",
  "ILCA",
  "ILCA 7",
  "International Moth Foiler",
  "J70",
  "Nordisk Folkbåt",
  "Optimist",
  "Solo",
  "Solo\u{0}Vintage",
]

fn invented_results() -> List<RaceResult> {
  var rng = random.new(1)
  List.filled_by(count, _ => RaceResult {
    class: classes[rng.below(classes.size)],
    laps: rng.between(0, 12),
    corrected_ms: rng.between(-60_000, 7_200_000),
  })
}

fn result_is_ahead(a: RaceResult, b: RaceResult) -> Bool {
  (a.class[..], b.laps, a.corrected_ms) < (b.class[..], a.laps, b.corrected_ms)
}

type Outcome =
  | finished(laps: Descending<u8>, time: u32)
  | did_not_finish
  | did_not_start
  | disqualified(rule: Text)

fn invented_outcomes() -> List<(Text, Outcome)> {
  var rng = random.new(2)
  List.filled_by(count, _ => {
    outcome: Outcome = match rng.below(10) {
      0 => :did_not_finish
      1 => :did_not_start
      2 => :disqualified("R{rng.below(90)}")
      else => :finished(Descending(u8(rng.below(13))), u32(rng.below(7_200_000)))
    }

    (classes[rng.below(classes.size)], outcome)
  })
}

fn Outcome.rank(self) -> (Int, Int, u32, Str) {
  match self {
    :finished(laps, time) => (0, -Int(laps.value), time, "")
    :did_not_finish => (1, 0, 0, "")
    :did_not_start => (2, 0, 0, "")
    :disqualified(rule) => (3, 0, 0, rule)
  }
}

fn outcome_is_ahead(a: (Text, Outcome), b: (Text, Outcome)) -> Bool {
  (a.0[..], a.1.rank()) < (b.0[..], b.1.rank())
}

data Rated { rating: F64, adjustment: F32, result: RaceResult }

fn invented_ratings() -> List<Rated> {
  var rng = random.new(4)
  invented_results().map(result => Rated {
    rating: F64(rng.between(800, 1200)) / 1000.0,
    adjustment: F32(rng.between(-1, 1)) * F32(rng.below(10)) / 1000.0,  // Some of these are -0.0.
    result,
  })
}

fn rated_is_ahead(a: Rated, b: Rated) -> Bool {
  if a.rating != b.rating { return a.rating < b.rating }
  if a.adjustment != b.adjustment { return a.adjustment < b.adjustment }
  result_is_ahead(a.result, b.result)
}

type Factor = Decimal(3) where 0.5 <= it <= 2

// Each timing is a boat's rating, its start and its corrected time.
fn invented_timings() -> List<(Factor, Moment, Duration)> {
  var rng = random.new(5)
  List.filled_by(
    count,
    _ => (
      Factor.units(rng.between(990, 1010)),
      Moment.epoch() + rng.between(-2, 2) * 5m,
      rng.between(-60_000_000, 7_200_000_000) * 1us,
    ),
  )
}

// Each standing is a boat's points, and then its places.
fn invented_standings(boats: Size, races: Size) -> List<(Int, List<u16>)> {
  var rng = random.new(3)
  List.filled_by(boats, _ => {
    places = List.filled_by(races, _ => u16(rng.between(1, 30)))
    (places.sum(place => Int(place)), places)
  })
}

// Key i is buffer[bounds[i]..bounds[i + 1]].
type Keys { buffer: List<u8> = [], bounds: List<Size> = [0] }

fn Keys.at(self, i: Int) -> [u8] { @buffer[@bounds[i]..@bounds[i + 1]] }

fn encode_all<T: Sortable>(values: [T]) -> Keys {
  var keys = Keys {}
  for value in values {
    append(edit keys.buffer, value)
    keys.bounds.push(keys.buffer.size)
  }

  keys
}

fn check_ranking<T>(values: [T], keys: Keys, is_ahead: fn(T, T) -> Bool) {
  for i in 1..values.size {
    if (keys.at(i - 1) < keys.at(i)) != is_ahead(values[i - 1], values[i]) {
      panic("values {i - 1} and {i} are ranked wrongly")
    }
  }
}

// Returns how long encoding and decoding took together.
fn timed_round_trip<T: Sortable + Owned + Equal>(
  name: Str,
  values: [T],
  is_ahead: fn(T, T) -> Bool,
) -> Duration {
  start = Clock.monotonic()
  keys = encode_all(values)
  encoded_at = Clock.monotonic()
  decoded = List.filled_by(values.size, i => decode<T>(keys.at(i)))
  decoded_at = Clock.monotonic()

  if decoded != values { panic("a value didn't survive its round trip") }
  check_ranking(values, keys, is_ahead)

  Console.print("{values.size} {name} in {keys.buffer.size} bytes")
  Console.print("encoded in {(encoded_at - start).ms()} ms")
  Console.print("decoded in {(decoded_at - encoded_at).ms()} ms")
  decoded_at - start
}

// A busy machine can spoil a round, but slow code spoils them all.
fn check_speed<E>(limit: Duration?, round: fn() -> Duration fails E) {
  for _ in 0..3 {
    time = round()
    if time <= (limit else return) { return }
  }

  panic("every round took too long")
}

fn main() {
  limit =
    Env.args().first().map(ms => Duration.from_ms(ms.to_int() else panic("the limit is a number")))
  check_speed(limit, () => timed_round_trip("results", invented_results(), result_is_ahead))
  check_speed(limit, () => timed_round_trip("outcomes", invented_outcomes(), outcome_is_ahead))
  check_speed(limit, () => timed_round_trip("ratings", invented_ratings(), rated_is_ahead))
  check_speed(limit, () => timed_round_trip("timings", invented_timings(), (a, b) => a < b))

  // The second of these shows that a list has no limit on its length.
  for (boats, races) in [(1_000_000, 10), (2, 5_000_000)] {
    standings = invented_standings(boats, races)
    check_speed(limit, () => timed_round_trip("standings", standings, (a, b) => a < b))
  }
}
