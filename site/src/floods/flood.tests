test "every flood's name reads back as that flood" {
  for flood in each(Grade.all).floods() { expect Flood.from_name(flood.name()) == flood }
}

test Flood.from_name {
  "drizzle-1"   => Flood { grade: :drizzle, number: 1 }
  "deluge-100"  => Flood { grade: :deluge, number: 100 }
  "drizzle-0"   => none
  "drizzle-101" => none
  "drizzle--1"  => none
  "drizzle-1-2" => none
  "drizzle-"    => none
  "deluge"      => none
  "storm-1"     => none
  ""            => none
}
