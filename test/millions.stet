// Times encoding and decoding invented results, and checks the answers. Its argument, if it has
// one, is how many milliseconds they may take. speed.sh gives that to an optimized build.
import random
import regatta_keys { RaceResult, append, decode }

const count = 5_000_000

const classes: List<Text> = [
  "49er",
  "Flying Fifteen",
  "ILCA",
  "ILCA 7",
  "International Moth Foiler",
  "J70",
  "Nordisk Folkbåt",
  "Optimist",
  "Solo",
  "Solo\u{0}Vintage",
]

fn invented_results() -> List<RaceResult> {
  var rng = random.new(1)
  List.filled_by(count, _ => RaceResult {
    class: classes[rng.below(classes.size)],
    laps: rng.between(0, 12),
    corrected_ms: rng.between(-60_000, 7_200_000),
  })
}

// Key i is buffer[bounds[i]..bounds[i + 1]].
type Keys { buffer: List<u8> = [], bounds: List<Size> = [0] }

fn Keys.at(self, i: Int) -> [u8] { @buffer[@bounds[i]..@bounds[i + 1]] }

fn encode_all(results: [RaceResult]) -> Keys {
  var keys = Keys {}
  for result in results {
    append(edit keys.buffer, result)
    keys.bounds.push(keys.buffer.size)
  }

  keys
}

fn check_ranking(results: [RaceResult], keys: Keys) {
  for i in 1..results.size {
    (a, b) = (results[i - 1], results[i])
    is_ahead = (a.class[..], b.laps, a.corrected_ms) < (b.class[..], a.laps, b.corrected_ms)
    if (keys.at(i - 1) < keys.at(i)) != is_ahead { panic("{a} and {b} are ranked wrongly") }
  }
}

// Returns how long encoding and decoding took together.
fn timed_round_trip(results: [RaceResult]) -> Duration {
  start = Clock.monotonic()
  keys = encode_all(results)
  encoded_at = Clock.monotonic()
  decoded = List.filled_by(count, i => decode<RaceResult>(keys.at(i)))
  decoded_at = Clock.monotonic()

  if decoded != results { panic("a result didn't survive its round trip") }
  check_ranking(results, keys)

  Console.print("{count} results in {keys.buffer.size} bytes")
  Console.print("encoded in {(encoded_at - start).ms()} ms")
  Console.print("decoded in {(decoded_at - encoded_at).ms()} ms")
  decoded_at - start
}

fn main() -> u8 {
  results = invented_results()
  [limit_ms] = Env.args() else {
    _ = timed_round_trip(results)
    return 0
  }

  // A busy machine can spoil a round, but slow code spoils them all.
  limit = Duration.from_ms(limit_ms.to_int() else panic("the limit is a number"))
  for _ in 0..3 {
    if timed_round_trip(results) <= limit { return 0 }
  }

  Log.line("every round took over {limit}")
  1
}
