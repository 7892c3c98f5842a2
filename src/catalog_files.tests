// Starts the real main with good and bad catalogs. catalog.tests has more on reading them.
import server/scenarios { run_command, write_file }
import ./scenes { send, with_server }

with scenarios

fn expect_refusal(catalog: Str, problem: Str) {
  with_server(() => {
    write_file("bad.csv", catalog)
    result = run_command("--listen 127.0.0.1:8091 --catalog bad.csv --data other")
    expect result.exit_code == 2
    expect result.stderr.contains(problem)
  })
}

test "a catalog may have spaces around its values and column names" {
  with_server(catalog: "id, ra, dec, mag, steady\na, 1, 2, 3, yes\nb ,4 ,5 ,6 ,no \n", () => {
    expect send("ann", "STAR a") == "OK a 1 2 3.000 steady"
    expect send("ann", "STAR b") == "OK b 4 5 6.000 other"
  })
}

test "a catalog's spare columns may share a name" {
  catalog = each(
    "id, ra, err, dec, err, mag, steady\nmira,0,0.1,10,0.2,13,no\n",
    "id,ra,err,dec,err,mag,steady\nmira,0,0.1,10,0.2,13,no\n",
    "id,ra,dec,mag,steady, mag, mag\nmira,0,10,13,no,1,2\n",
  )
  with_server(catalog, () => {
    expect send("ann", "STAR mira") == "OK mira 0 10 13.000 other"
  })
}

const padded_heading = ",,,,\n\n\"\", ,\nid,ra,dec,mag,steady\n,,\n"

test "a catalog may have blank rows above and below its heading" {
  with_server(catalog: "{padded_heading}mira,0,10,13,no\n", () => {
    expect send("ann", "STAR mira") == "OK mira 0 10 13.000 other"
  })
}

test "a bad heading or row stops the server, and blank rows count in its line number" {
  (catalog, problem) = each(
    ("{padded_heading}mira,0,10\n", "on line 6"),
    (",,\nid,ra,dec,mag,steady,mag\n", "two columns have the same name, on line 2"),
    ("id,ra,dec, mag,steady, mag\n", "mag: two columns have this name"),
    ("my stars{padded_heading}mira,0,10,13,no\n", "id: there's no column with this name"),
    (",,,,", "id: there's no column with this name"),
  )
  expect_refusal(catalog, problem)
}

test "a steady that's empty or means nothing stops the server from starting" {
  steady = each(" maybe", " ", "", "y es")
  expect_refusal(
    "id,ra,dec,mag,steady\na,1,2,3,{steady}\n",
    "for the star 'a', steady must be yes or no",
  )
}

const heading_with_note = "id,ra,dec,mag,steady,note\n"

test "a quote in a spare cell stops the server, unless it's written as CSV asks" {
  expect_refusal("{heading_with_note}a,1,1,10,yes,5\" away\n", "on line 2")
  with_server(catalog: "{heading_with_note}a,1,1,10,yes,\"5\"\" away\"\n", () => {
    expect send("ann", "STAR a") == "OK a 1 1 10.000 steady"
  })
}

test "a lone quote joins rows up to the next one, which drops their stars" {
  with_server(catalog: "{heading_with_note}b,2,2,11,yes,\"\nc,3,3,12,yes,\"\n", () => {
    expect send("ann", "STAR b") == "OK b 2 2 11.000 steady"
    expect send("ann", "STAR c") == "ERR missing the catalog has no star c"
  })
}
