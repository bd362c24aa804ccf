// Times the package on an archive of invented results, as an ordinary caller would use it.
// Its arguments are the number of results and the number of rounds.
import random { Rng }
import regatta_keys { RaceResult, Sortable, append, decode, decode_first, encode }

data Entry { series: Text, race: u16, result: RaceResult, boat: Text }
Entry is Sortable { series as :descending }

const classes: List<Text> = [
  "J70",
  "J24",
  "420",
  "470",
  "505",
  "49er",
  "29er",
  "Finn",
  "Solo",
  "Star",
  "Snipe",
  "RS200",
  "Dragon",
  "ILCA 4",
  "ILCA 6",
  "ILCA 7",
  "Mirror",
  "Topper",
  "Firefly",
  "Optimist",
  "Wayfarer",
  "Nacra 17",
  "RS Aero 7",
  "Contender",
  "Melges 24",
  "Enterprise",
  "National 12",
  "Merlin Rocket",
  "Flying Fifteen",
  "Flying Dutchman",
  "International 14",
  "Salcombe Yawl Classic",
  "Musto Performance Skiff",
  "International Moth Foiler",
  "Dublin Bay Twenty-One Footer",
  "International One Design Sloop",
  "Nordisk Folkbåt",
  "Caneton Spécial",
  "30er Schärenkreuzer",
]

const rare_class = "Solo\u{0}Vintage"

const all_series: List<Text> = [
  "Spring",
  "Frostbite 2026",
  "Wednesday Evenings",
  "Autumn Points",
  "Commodore's Cup",
  "National Championship 2026",
  "Open Meeting",
]

fn invented_result(edit rng: Rng) -> RaceResult {
  RaceResult {
    class: if rng.below(1000) == 0 { rare_class } else { classes[rng.below(classes.size)] },
    laps: rng.between(0, 12),
    corrected_ms: rng.between(-60_000, 10_800_000),
  }
}

fn invented_entry(edit rng: Rng) -> Entry {
  Entry {
    series: all_series[rng.below(all_series.size)],
    race: u16(rng.between(1, 400)),
    result: invented_result(edit rng),
    boat: Text.of(List.filled_by(rng.between(3, 24), _ => Ascii(rng.between('a', 'z')))),
  }
}

// Each of these reads every field, so that none of the decoding can be left out.

fn text_sum(text: Str) -> Int { text.size + text[text.size - 1] }

fn result_sum(result: RaceResult) -> Int {
  text_sum(result.class) + result.laps + result.corrected_ms
}

fn entry_sum(entry: Entry) -> Int {
  text_sum(entry.series) + entry.race + result_sum(entry.result) + text_sum(entry.boat)
}

fn append_all<T: Sortable>(values: [T]) -> List<u8> {
  var buffer = List<u8>()
  for value in values { append(edit buffer, value) }
  buffer
}

fn read_back<T: Sortable + Owned>(buffer: [u8], sum_of: fn(T) -> Int) -> Int {
  var sum = 0, at = 0
  while at < buffer.size {
    (value, size) = decode_first<T>(buffer[at..])
    sum += sum_of(value)
    at += size
  }

  sum
}

fn timed<R, E>(name: Str, work: fn() -> R fails E) -> R {
  start = Clock.monotonic()
  answer = work()
  Log.line("{name}: {(Clock.monotonic() - start).ms()} ms")
  answer
}

fn run<T: Sortable + Owned>(name: Str, values: [T], rounds: Int, sum_of: fn(T) -> Int) {
  expected = values.sum(sum_of)
  for _ in 0..rounds {
    buffer = timed("append {name}", () => append_all(values))
    sum = timed("read back {name}", () => read_back(buffer, sum_of))
    if sum != expected { panic("the buffer was read back wrongly") }
  }

  for _ in 0..rounds {
    keys = timed("encode {name}", () => values.map(value => encode(value)))
    sum = timed("decode {name}", () => keys.sum(key => sum_of(decode<T>(key))))
    if sum != expected { panic("the keys were decoded wrongly") }
  }

  Console.print("{values.size} {name} add up to {expected}")
}

fn main() {
  numbers = Env.args().map(arg => arg.to_int() else panic("each argument is a number"))
  count = numbers.get(0) else 5_000_000
  rounds = numbers.get(1) else 3

  var rng = random.new(1)
  run("results", List.filled_by(count, _ => invented_result(edit rng)), rounds, result_sum)
  run("entries", List.filled_by(count, _ => invented_entry(edit rng)), rounds, entry_sum)
}
