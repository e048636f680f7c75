test "a row is where the noise is made, and a column is where it's heard" {
  site = Site.read("meters, rose, oak\r\nrose, 10, 100\r\noak, 1000, 10\r\n", 35)
  expect site.names == ["rose", "oak"]
  expect site.find("oak") == 1
  expect site.find("elm") is none
  expect site.noise(noise.energy_of(90), 0, 0) == noise.energy_of(70)
  expect site.noise(noise.energy_of(90), 0, 1) == noise.energy_of(50)
  expect site.noise(noise.energy_of(90), 1, 0) == 0
}

test "a table that's wrong is told why" {
  for (table, reason) in [
    ("", "it's empty"),
    ("meters\n", "it has to have 1 to 500 sections"),
    (",a b\na b,1\n", "'a b' can't be the name of a section"),
    (",a,a\na,1,1\na,1,1\n", "a is named twice"),
    (",a,b\na,1,1\n", "it needs one row for each column"),
    (",a,b\nb,1,1\na,1,1\n", "expected the row of a, with 2 distances"),
    (",a,b\na,1,1\nb,1\n", "expected the row of b, with 2 distances"),
    (",a\na,-1\n", "'-1' in row a isn't a distance"),
    (",a\na,\n", "'' in row a isn't a distance"),
  ] {
    expect Site.read(table, 35) fails BadTable { reason: found } and found == reason
  }
}

test "no text makes the reader panic" (table: Text) {
  _ = Site.read(table, 35) catch _ {}
}
