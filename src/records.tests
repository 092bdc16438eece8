import tzdata

const two_doors = "A,1,S\nA,2,M\n"

fn read(compartments: Str, events: Str, local: zone.Zone = zone.Zone.new_utc()) -> List<Site> {
  var records = Records(["S", "M"], local)
  for index, row in csv.decode<CompartmentRow>("site,compartment,size\n{compartments}", ',') {
    records.add_compartment(row, index + 2)
  }

  for index, row in csv.decode<EventRow>("time,site,compartment,event,parcel_size\n{events}", ',') {
    records.add_event(row, index + 2)
  }

  records.into_sites()
}

fn rejection(compartments: Str, events: Str) -> Text {
  _ = read(compartments, events) catch Rejection(found) { return "{found.line}: {found.message}" }
  "accepted"
}

fn at(text: Str) -> Moment { time.parse(text) else panic("that's a time") }

test "a deposit counts for the parcel's size, or else for the compartment's" {
  sites = read(two_doors, """
    2026-03-02T12:00Z,A,2,deposit,
    2026-03-02T11:00Z,A,2,Pickup,
    2026-03-02T10:00Z,A,2,deposit,s
    """)
  expect sites[0].deposits == [[at("2026-03-02T10:00:00Z")], [at("2026-03-02T12:00:00Z")]]
  expect sites[0].first_event == at("2026-03-02T10:00:00Z")
}

test "a time without an offset is local" {
  paris = tzdata.load("Europe/Paris") else panic("that's a zone")
  sites =
    read(two_doors, "2026-03-02 10:00,A,1,deposit,\n2026-03-02T10:00-05:00,A,2,deposit,", paris)
  expect sites[0].deposits == [[at("2026-03-02T09:00:00Z")], [at("2026-03-02T15:00:00Z")]]
}

test "a bad list of compartments is rejected" {
  expect rejection("A,1,S\nB,1,S\nA,1,M", "") == `4: compartment "1" at "A" is listed twice`
  expect rejection("A,1,XL", "") == `2: the size "XL" isn't one of S,M (see --sizes)`
  expect rejection(",1,S", "") == "2: the site and the compartment both need a name"
}

test "a bad event is rejected" {
  expect rejection(two_doors, "2026-03-02,A,1,deposit,")
    == `2: "2026-03-02" isn't a date and time, such as 2026-03-02T14:05:00Z`
  expect rejection(two_doors, "2026-03-02T10:00Z,A,3,deposit,")
    == `2: compartment "3" at "A" isn't in the compartments file`
  expect rejection(two_doors, "2026-03-02T10:00Z,B,1,deposit,")
    == `2: compartment "1" at "B" isn't in the compartments file`
  expect rejection(two_doors, "2026-03-02T10:00Z,A,1,deposit,M")
    == `2: the parcel is too large for compartment "1" at "A"`
  expect rejection(two_doors, "2026-03-02T10:00Z,A,1,open,")
    == `2: the event is "open", and not deposit or pickup`
}

test "an impossible history is rejected, at the later event" {
  expect rejection(two_doors, "2026-03-03T10:00Z,A,1,deposit,\n2026-03-02T10:00Z,A,1,deposit,")
    == `2: this deposit puts two parcels in compartment "1" at "A"`
  expect rejection(two_doors, "2026-03-02T10:00Z,A,1,pickup,\n2026-03-03T10:00Z,A,1,pickup,")
    == `3: this pickup is from compartment "1" at "A", which is empty`
}

test "a deposit that falls on no day is rejected, and not dropped" {
  expect rejection(two_doors, "0000-01-01T00:00+05:00,A,1,deposit,")
    == `2: "0000-01-01T00:00+05:00" isn't a date and time, such as 2026-03-02T14:05:00Z`
}
