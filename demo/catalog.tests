// catalog.stet is the README's saving example, and test/saving.sh checks that the two match.
// These tests run it on a simulated machine.

import file_details
import server/scenarios {
  CommandResult, check_all_or_nothing, check_concurrent, main_host, read_file, run_command,
  write_file,
}

const name = "catalog.json"
const empty = `{"listings":{"limit":50,"highest":0,"records":[],"ignored":[]}}`

fn with_catalog(contents: Str, scene: fn()) {
  scenarios.run(main, autostart: false, files: [(name, contents)], scene)
}

fn with_no_catalog(scene: fn()) { scenarios.run(main, autostart: false, scene) }

fn saved() -> Snapshot<Text, Text> {
  contents = read_file(name) else panic("there's no catalog")
  catalog = json.try_decode<Catalog>(contents) else panic("the catalog is damaged")
  catalog.listings
}

fn expect_added(key: Str, identifiers: Str, cluster: Int) {
  expect run_command("{key} {identifiers}")
    == CommandResult { stdout: "{key} is in cluster {cluster}\n" }
  expect saved().records.any(record => record.key == key and record.cluster == cluster)
}

fn expect_refused(arguments: Str, complaint: Str) {
  before = read_file(name)
  run = run_command(arguments)
  expect run.exit_code == 1 and run.stdout == ""
  expect run.stderr.contains(complaint)
  expect read_file(name) == before
}

test "each run goes on from the last" with scenarios {
  with_catalog(empty, () => {
    expect_added("a", "x", 1)
    expect_added("b", "y", 2)
    expect_added("c", "x", 1)
  })
}

test "a new catalog has to be asked for, by --new alone" with scenarios {
  with_no_catalog(() => {
    expect_refused("kettle x", "--new")
    expect_refused("--new kettle", "no other arguments")
    expect run_command("--new") == CommandResult {}
    expect read_file(name) == empty
    expect_added("kettle", "x", 1)
    expect_refused("--new", "exists")
  })
}

test "--new can be an identifier, and a run with no arguments only prints its usage"
    with scenarios {
  with_no_catalog(() => {
    expect run_command("--new") == CommandResult {}
    expect_added("a", "--new", 1)
    expect_added("b", "--new", 1)

    before = read_file(name)
    expect run_command("")
      == CommandResult { stderr: "usage: main KEY IDENTIFIER..., or main --new\n" }
    expect read_file(name) == before
  })
}

test "a run that's refused doesn't report the splits and merges that it didn't save"
    with scenarios {
  altered = `{"listings":{"limit":50,"highest":2,"records":[`
    + `{"key":"a","identifiers":["x"],"cluster":1},`
    + `{"key":"b","identifiers":["y"],"cluster":1},`
    + `{"key":"c","identifiers":["x"],"cluster":2}]}}`

  with_catalog(altered, () => {
    expect_refused("a z", "already has")
    expect run_command("d z").stdout == "1 split\n1 absorbed others\nd is in cluster 4\n"
  })
}

test "a misspelled ignored list is refused by name" with scenarios {
  misspelled = `{"listings":{"limit":50,"highest":2,"records":[`
    + `{"key":"a","identifiers":["x"],"cluster":1},`
    + `{"key":"b","identifiers":["x"],"cluster":2}],"ignore":["x"]}}`

  with_catalog(misspelled, () => {
    expect_refused("c y", "listings.ignore")
    write_file(name, misspelled.replace("ignore", "ignored"))
    expect_added("c", "y", 3)
    expect saved().ignored == ["x"]
  })
}

test "a misspelled cluster number is refused by name" with scenarios {
  misspelled = `{"listings":{"limit":50,"highest":1,"records":[`
    + `{"key":"a","identifiers":["x"],"clustre":1}]}}`

  with_catalog(misspelled, () => {
    expect_refused("c y", "clustre")
    write_file(name, misspelled.replace(`,"clustre":1`, ""))
    expect_added("c", "y", 3)
    expect saved().records[0].cluster == 2
  })
}

test "a field that's there twice is refused by name" with scenarios {
  repeated = `{"listings":{"limit":50,"highest":0,"records":[],"ignored":["x"],"ignored":[]}}`
  with_catalog(repeated, () => expect_refused("a x", "ignored"))
}

test "a run that would take the highest above 10^18 is refused" with scenarios {
  with_catalog(`{"listings":{"limit":50,"highest":999999999999999999,"records":[]}}`, () => {
    expect_added("a", "x", 1_000_000_000_000_000_000)
    expect_refused("b y", "highest")
    expect_added("c", "x", 1_000_000_000_000_000_000)
    expect saved().records.map(record => record.key) == ["a", "c"]
  })
}

table Run   | arguments: Str {
  first     | "a x"
  same_key  | "a y"
  linked    | "b x"
  new       | "--new"
  unrelated | "c z"
}

test "however two runs overlap, they act as if one ran after the other" with scenarios {
  one = each(Run.all)
  other = each(Run.all)
  with_catalog(empty, () => check_concurrent(one.arguments, other.arguments))
}

test "a run that overlaps with --new acts as if it came before or after" with scenarios {
  other = each(Run.all)
  (first, second) = each(("--new", other.arguments), (other.arguments, "--new"))
  with_no_catalog(() => check_concurrent(first, second))
}

test "--new leaves a whole catalog or none, if it's cut off" with scenarios {
  with_no_catalog(() => check_all_or_nothing("--new"))
}

test "a run that's cut off adds all or nothing, and doesn't hold up the next" with scenarios {
  with_catalog(empty, () => check_all_or_nothing("a x"))
}

// What can be at the catalog's name while the catalog is somewhere else.
type StandIn = nothing | link_to_nothing | link_into_no_folder | empty_file | empty_object | folder

fn StandIn.put_in_place(self) {
  match self {
    :nothing => {}
    :link_to_nothing => file_details.make_symlink("gone.json", file)
    :link_into_no_folder => file_details.make_symlink("gone/catalog.json", file)
    :empty_file => io.save(file, "")
    :empty_object => io.save(file, `{}`)
    :folder => io.make_folders(file)
  }
}

fn while_moved(stand_in: StandIn, scene: fn()) {
  main_host().run_function(() => {
    {
      io.rename(file, "moved.json")
      stand_in.put_in_place()
    } catch e {
      panic("{e}")
    }
  })

  scene()
  main_host().run_function(() => {
    {
      io.remove(file)
      io.rename("moved.json", file)
    } catch e {
      panic("{e}")
    }
  })
}

test "numbering never starts again, whatever takes the catalog's place" with scenarios {
  stand_in = each(StandIn.all)
  is_missing = stand_in is :nothing | :link_to_nothing | :link_into_no_folder
  with_catalog(empty, () => {
    expect_added("kettle", "x", 1)
    while_moved(stand_in, () => {
      if stand_in is not :nothing { expect_refused("--new", "exists") }
      for arguments in ["rake", "rake x", "rake --new", "new", "--neww"] {
        expect_refused(arguments, if is_missing { "--new" } else { "error" })
      }
    })

    expect_added("rake", "y", 2)
  })
}

const with_every_field = `{"listings":{"limit":50,"highest":2,"ignored":["x"],"records":[`
  + `{"key":"a","cluster":1,"identifiers":["x"]},{"key":"b","cluster":2,"identifiers":["x"]}]}}`

// Other languages write 2.0 for 2, null for an empty list and half of a surrogate pair, and some
// editors add a byte-order mark.
const loosely_written = "\u{feff}"
  + `{"listings":{"limit":50.0,"highest":1.0,"ignored":null,"records":[`
  + `{"key":"a\ud83d","cluster":1.0,"identifiers":[]},{"key":"b","cluster":null,"identifiers":[]}]}}`

test "a catalog with no unknown field opens, however it's written" with scenarios {
  with_catalog(each(with_every_field, loosely_written), () => expect_added("c", "y", 3))
}

fn positions(text: Str, part: Str) -> List<Int> {
  List.filled_by(text.size, at => at).filter(at => text.bytes[at..].starts_with(part))
}

test "a field that's added to any object is refused by name" with scenarios {
  text = each(with_every_field, loosely_written)
  (field, members) = each(
    ("note", `"note":"mine"`),
    ("note", `"note":null`),
    ("note", `"note":{"key":[]}`),
    ("note", `"note":1,"note":2`),
    ("Ignoré list", `"Ignoré list":[]`),
  )

  with_no_catalog(
    () => for at in positions(text, "}") {
      write_file(name, "{text[..at]},{members}{text[at..]}")
      expect_refused("c y", field)
    }
  )
}

test "any field that's misspelled is refused by name, even one that's needed" with scenarios {
  text = each(with_every_field, loosely_written)
  with_no_catalog(
    () => for at in positions(text, `":`) {
      (_, field) = text[..at].cut_last('"')
      write_file(name, "{text[..at]}z{text[at..]}")
      expect_refused("c y", "{field else never}z")
    }
  )
}

test "a field that belongs at another depth is refused by name" with scenarios {
  (field, beside) = each(("ignored", "listings"), ("cluster", "limit"), ("ignored", "key"))
  misplaced = with_every_field.replace("\"{beside}\"", "\"{field}\":null,\"{beside}\"")
  with_catalog(misplaced, () => expect_refused("c y", field))
}

type Few = Int where 0 <= it <= 3

fn write_catalog(listings: Snapshot<Text, Text>) {
  write_file(name, json.encode(Catalog { listings }))
}

// Splits and unnumbered records use up numbers too, as the catalog is restored or added to.
test "a run succeeds just if its numbers fit, and the next can open what it saved" (
  limit: Few,
  listed: List<(Few, Few)>,
  added: Few,
  numbers_left: Few,
) with scenarios {
  var listings = Snapshot<Text, Text> { limit, highest: 3, records: [] }
  for at, (identifier, number) in listed {
    listings.records.push(clusters.Record {
      key: "k{at}",
      identifiers: ["i{identifier}"],
      cluster: if number == 0 { none } else { number },
    })
  }

  with_no_catalog(() => {
    // A run with plenty of numbers left shows how many it needs.
    write_catalog(listings)
    expect run_command("a i{added}").exit_code == 0
    needed = saved().highest - listings.highest

    write_catalog(Snapshot { ..listings, highest: 1_000_000_000_000_000_000 - numbers_left })
    if needed > numbers_left { return expect_refused("a i{added}", "highest") }
    expect run_command("a i{added}").exit_code == 0

    // To find the duplicate, this run has to open the catalog.
    expect_refused("a", "already has")
  })
}
