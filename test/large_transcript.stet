// Reads transcripts of several megabytes, each of a shape that would take hours if the reader went
// back over its earlier words or values.
import mayday

const copies = 300_000

// Whether a transcript has so many values, and the last has this place and this many bytes.
fn reads_as(text: Str, count: Int, line: Int, character: Int, size: Int) -> Bool {
  values = mayday.read_transcript(text).values
  is_right = values.size == count
    and values.last() is some(last)
    and (last.line, last.character, last.text.size) == (line, character, size)

  if not is_right { Log.line("the reading is wrong for {text.first_bytes(80)}") }
  is_right
}

fn main() -> u8 {
  names = List.filled_by(copies, at => "É{at.zero_pad(6)}").join(", ")
  results = [
    reads_as("Mayday {names}, {names}", copies, 1, 9 * copies - 1, 8),
    reads_as("Mayday, position {"é, ".repeat(copies)}W", 1, 1, 18, 4 * copies + 1),
    reads_as("{"Mayday relay ".repeat(copies)}this is GKF", 1, 1, 13 * copies + 9, 3),
    reads_as("Mayday\n{"We are sinking\n".repeat(copies)}", copies, copies + 1, 8, 7),
    reads_as(
      "{"\n".repeat(copies)}Mayday{" . ".repeat(copies)}é",
      1,
      copies + 1,
      3 * copies + 7,
      2,
    ),
  ]

  if results.all(is_right => is_right) { 0 } else { 1 }
}
