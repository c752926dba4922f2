const header = "kind,name,x,y,capacity,newts\n"

// Returns the complaint about a reserve that has one good pond, and then these lines.
fn complaint(lines: Str) -> Text {
  _ = parse("{header}pond,Mill,0,0,10,4\n{lines}") catch e { return e.message }
  "accepted"
}

test "ponds and sites are read in order" {
  text = "{header}site,\"Elm, north\",5.5,-2,8,\n,,,,,\npond, Mill ,0,1,10,10\r\nsite,Ash,1,1,3,0\n"
  expect parse(text) == Reserve {
    ponds: [Pond { name: "Mill", x: 0.0, y: 1.0, capacity: 10, newts: 10 }],
    sites: [
      Pond { name: "Elm, north", x: 5.5, y: -2.0, capacity: 8, newts: 0 },
      Pond { name: "Ash", x: 1.0, y: 1.0, capacity: 3, newts: 0 },
    ],
  }
}

test "columns can come in any order, with others among them" {
  reserve = parse("name,owner,newts,capacity,y,x,kind\nMill,Ann,2,9,1,7,pond\nAsh,Bo,,3,0,0,site\n")
  expect reserve.ponds == [Pond { name: "Mill", x: 7.0, y: 1.0, capacity: 9, newts: 2 }]
}

test complaint {
  "site,Ash,0,0,5,"        => "accepted"
  ""                       => "there are no sites to rank"
  "site,Mill,0,0,5,"       => "the name is already in use, on line 3"
  "site, ,0,0,5,"          => "the name is blank, on line 3"
  "site,Ash,0,0,5,1"       => "a site can't have newts before it's dug, on line 3"
  "pond,Ash,0,0,5,"        => "a pond needs a number of newts, even if it's 0, on line 3"
  "pond,Ash,0,0,5,6"       => "there are more newts than the pond's capacity, on line 3"
  "pond,Ash,0,0,5,-1"      => "newts: must be 0 to 16777216, on line 3"
  "site,Ash,0,0,0,"        => "capacity: must be 1 to 16777216, on line 3"
  "site,Ash,0,0,16777217," => "capacity: must be 1 to 16777216, on line 3"
  "site,Ash,NaN,0,5,"      => "x: must be within a billion meters of 0, on line 3"
  "site,Ash,0,1e10,5,"     => "y: must be within a billion meters of 0, on line 3"
  "lake,Ash,0,0,5,"        => "kind: must be one of the allowed values (pond, site), on line 3"
  "site,Ash,0,0"           => "a row has a different number of cells than the header, on line 3"
}

test "a reserve with no newts is refused" {
  expect parse(
    each("", header, "{header}pond,Mill,0,0,9,0\nsite,Ash,0,0,5,\n")
  ) fails InvalidReserve { message: "no pond has any newts" }
}

test "blank rows, spaces around cells and other columns are no reason to refuse a file" {
  (mill, ash) = ("pond,Mill,0,0,10,4", "site,Ash,0,0,5,")
  text = each(
    ",,,,,\n{header}{mill}\n{ash}\n",
    "{header}{mill}\n  \n{ash}\n",
    "{header}{mill}\n,,\n{ash}\n",
    "{header}{mill}\nsite, \"Ash\" , 0, 0, 5,\n",
    "{header.trim()},notes,notes\n{mill},a,b\n{ash},c,d\n",
  )

  expect parse(text) == parse("{header}{mill}\n{ash}\n")
}
