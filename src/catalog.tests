const header = "id,ra,dec,mag,steady\n"

test "columns are found by name, and extra digits are rounded" {
  catalog = Catalog.from_csv("note,steady,mag,dec,ra,id\nx,yes,0.0264,38.78, 279.2347000004,vega\n")
  vega = catalog.star("vega") else panic("vega is listed")
  expect "{vega.position} {vega.magnitude} {vega.is_steady}" == "279.2347 38.78 0.026 true"
  expect catalog.star("Vega") is none
}

test "one bad row refuses the whole catalog" {
  row = each(
    "a,1,1,1,yes",
    "two words,1,1,1,yes",
    ",1,1,1,yes",
    "b,-0.1,1,1,yes",
    "b,360.1,1,1,yes",
    "b,1,90.1,1,yes",
    "b,1,NaN,1,yes",
    "b,1,1,99,yes",
    "b,1,1,1,maybe",
    "b,1,1",
  )
  expect Catalog.from_csv("{header}a,0,0,0,no\n{row}\n") fails InvalidCatalog { .. }
}
