import system { FakeLog, FakeStdout }

test "the demo merges the kettles, and parts the listings that only share zeros" {
  var stdout = FakeStdout.new()
  code = with Console = edit stdout, Log = FakeLog.new() { main() }
  expect code == 0
  expect stdout.out.utf8_lossy().lines() == [
    "Add acme/kettle (product 1)",
    "Add bolt/kettle (product 2)",
    "Add city/kettle, with both codes (product 1)",
    "  merge: bolt/kettle from 2 to 1",
    "  why: acme/kettle and city/kettle share barcode 4006381333931",
    "  why: city/kettle and bolt/kettle share part number KT-200",
    "Add acme/lamp, with a barcode of zeros (product 3)",
    "Add bolt/rake, with a barcode of zeros (product 3)",
    "Add city/sofa, with a barcode of zeros (product 5)",
    "  split: bolt/rake from 3 to 4",
    "Take the barcode off city/kettle (product 1)",
    "  split: acme/kettle from 1 to 6",
    "Remove bolt/kettle (product 1)",
    "Placeholders: barcode 0000000000000",
  ]
}
