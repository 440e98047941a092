test "each kind of place has its address, and is read back from it" {
  day = time.Date.parse("2027-01-09") else panic("that's a date")
  (place, address) = each(
    (Place.lesson(2), "?lesson=2"),
    (Place.daily(day), "?day=2027-01-09"),
    (Place.wild(999_999), "?wild=999999"),
    (Place.challenge("14-749-b..55.351.0718"), "?challenge=14-749-b..55.351.0718"),
    (Place.workshop, "?workshop=open"),
    (Place.flood(Flood { grade: :deluge, number: 7 }), "?flood=deluge-7"),
  )

  expect "{place.address()}" == address
  (name, some(value)) = address[1..].cut('=') else panic("an address has a value")
  word = AddressWord.from_name(name) else panic("that's one of the words")
  expect Place.from_address(word, value) == place
}
