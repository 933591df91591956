import clusters { Collection, Snapshot }
import io
import json { Json }

// To write a snapshot in a format, put it in a type of your own.
data Catalog is Json { listings: Snapshot<Text, Text> }

fn load(file: Path) -> Collection<Text, Text> {
  // Only a missing file is a first run. Starting afresh for any other failure would reuse numbers.
  contents = io.read(file) catch io.Error { reason: :missing, .. } { return Collection.new(50) }
  restored = Collection.restore(json.decode<Catalog>(contents).listings)

  // There are none of these unless the file has been altered. Apply them to your own tables.
  for split in restored.splits { Console.print("{split.cluster} split") }
  for merge in restored.merges { Console.print("{merge.cluster} absorbed others") }
  restored.collection
}

fn main() {
  file: Path = "catalog.json"
  words = Env.args().map(word => "{word}")
  [key, ..] = words else return Log.line("usage: main KEY IDENTIFIER...")
  var listings = load(file)
  added = listings.insert(key, words[1..])

  // Save before anyone sees a new number, so that a crash can't lose it.
  io.save(file, json.encode(Catalog { listings: listings.save() }))
  Console.print("{key} is in cluster {added.cluster}")
}
