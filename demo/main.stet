// Ranks a club race by sorting nothing but bytes.
import codec
import regatta_keys { RaceResult, decode, encode }

// The boat's name comes last, so it only settles a dead heat.
data Finish { result: RaceResult, boat: Text }

fn finish(boat: Str, class: Str, laps: Int, corrected_seconds: Int) -> Finish {
  Finish { result: RaceResult { class, laps, corrected_ms: corrected_seconds * 1000 }, boat }
}

fn main() {
  finishes = [
    finish("Puffin", "Solo", 3, 2710),
    finish("Skua", "ILCA", 3, 2405),
    finish("Tern", "ILCA", 4, 3120),
    finish("Gannet", "Solo", 3, 2655),
    finish("Petrel", "ILCA", 4, 3087),
  ]

  // A store that keeps its keys in order could take this list's place.
  keys = finishes.map(each => encode(each)).sorted()
  for key in keys {
    Finish { result, boat } = decode<Finish>(key)
    time = Duration.from_ms(result.corrected_ms)
    Console.print("{result.class}  {boat.pad_end(6)}  {result.laps} laps  {time}")
  }

  // The keys of one class all start with the key of its name.
  prefix = encode("Solo")
  if keys.first_where(key => key.starts_with(prefix)) is some(key) {
    Console.print("The Solo winner is {decode<Finish>(key).boat}, with the key {codec.hex(key)}")
  }
}
