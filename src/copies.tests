import ./sightings { header, header_with_mid }

test "mid-body columns that are left out hold the same marks as empty ones" {
  var originals = Originals()
  _ = originals.admit("narrow", "{header}\na,1,1,2,3,4,5,6,7,8")
  expect originals.admit("wide", "{header_with_mid}\na,1,1,2,3,4,5,6,7,8,,,,") fails Copied {
    original: "narrow",
  }
}
