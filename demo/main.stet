// Groups suppliers' listings into products, and prints what each change does to them.

import clusters { Changes, Collection }

// A barcode never matches a part number, even if they're spelled alike.
type Code = barcode(Text) | part_number(Text)

fn describe(code: Code) -> Text {
  match code {
    :barcode(digits) => "barcode {digits}"
    :part_number(name) => "part number {name}"
  }
}

fn report(action: Str, changes: Changes<Text>) {
  Console.print("{action} (product {changes.cluster})")
  for split in changes.splits {
    for part in split.parts {
      Console.print("  split: {part.records.join(", ")} from {split.cluster} to {part.cluster}")
    }
  }

  for merge in changes.merges {
    for group in merge.absorbed {
      Console.print("  merge: {group.records.join(", ")} from {group.cluster} to {merge.cluster}")
    }
  }
}

fn main() {
  // A code on more than two listings is a placeholder.
  var listings = Collection<Text, Code>.new(2)
  ean = Code.barcode("4006381333931")
  model = Code.part_number("KT-200")
  zeros = Code.barcode("0000000000000")

  report("Add acme/kettle", listings.insert("acme/kettle", [ean]))
  report("Add bolt/kettle", listings.insert("bolt/kettle", [model]))
  report("Add city/kettle, with both codes", listings.insert("city/kettle", [ean, model]))
  for link in listings.explain("acme/kettle", "bolt/kettle") else [] {
    Console.print("  why: {link.from} and {link.to} share {describe(link.identifier)}")
  }

  // The zeros pass for a real barcode until a third listing has them.
  for name in ["acme/lamp", "bolt/rake", "city/sofa"] {
    report("Add {name}, with a barcode of zeros", listings.insert(name, [zeros]))
  }

  report("Take the barcode off city/kettle", listings.update("city/kettle", [model]))
  report("Remove bolt/kettle", listings.remove("bolt/kettle"))
  Console.print("Placeholders: {listings.placeholders().map(describe).join(", ")}")
}
