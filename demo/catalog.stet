import clusters { Collection, Snapshot, max_highest }
import error
import io
import json { Json }

const file: Path = "catalog.json"

// To write a snapshot in a format, put it in a type of your own.
data Catalog is Json { listings: Snapshot<Text, Text> }

// Refuses an unknown field, which may be a misspelled one, and which the next save would drop.
fn Catalog.parse(contents: [u8]) -> Catalog {
  json.decode_strict<Catalog>(contents) catch _ {
    // That also refuses harmless spellings, such as 2.0 for 2, so look again at just the names.
    doc = json.parse_with(contents, json.Options { allow_duplicates: true })
    allow_only(doc.root(), ["listings"])
    allow_only(doc.at("listings"), ["limit", "highest", "records", "ignored"])
    for record in doc.at("listings").at("records").items() {
      allow_only(record, ["key", "identifiers", "cluster"])
    }

    json.decode<Catalog>(contents)
  }
}

fn allow_only(object: json.Node, fields: [Str]) {
  // The error's own text hides the field's name, but its path has it.
  object.deny_unknown_names(fields) catch e { fail error.other("{e.path} {e.reason}") }
}

// Adds a listing, and returns the lines to report.
fn Catalog.add(edit self, key: Text, identifiers: [Text]) -> List<Text> {
  var restored = Collection.restore(@listings)
  added = restored.collection.insert(key, identifiers)
  @listings = restored.collection.save()
  if @listings.highest > max_highest {
    fail error.other("that would take the highest number above {max_highest}")
  }

  // There are none of these unless the file has been altered. Apply them to your own tables.
  var report = List<Text>()
  for split in restored.splits { report.push("{split.cluster} split") }
  for merge in restored.merges { report.push("{merge.cluster} absorbed others") }
  report + ["{key} is in cluster {added.cluster}"]
}

// Starting afresh unasked would give out the numbers of a catalog that has only been moved.
fn no_catalog() -> error.Error {
  error.other("{file} is missing. Put it back, or start a new catalog with --new")
}

fn main() {
  words = Env.args().map(word => "{word}")
  [key, ..] = words else return Log.line("usage: main KEY IDENTIFIER..., or main --new")
  if key == "--new" {
    if words.size > 1 { fail error.other("--new takes no other arguments") }
    listings = Collection<Text, Text>.new(50).save()
    return io.save_new(file, json.encode(Catalog { listings }))
  }

  if io.stat(file) is none { fail no_catalog() }

  // Updates of one file take turns, so each run reads what the one before it saved.
  var report = List<Text>()
  io.update(file, contents => {
    var catalog = Catalog.parse(contents else fail no_catalog())
    report = catalog.add(key, words[1..])
    json.encode(catalog).into_bytes()
  })

  // Report only what has been saved, so that a crash or a refusal can't make it untrue.
  for line in report { Console.print(line) }
}
