fn reread(text: Str) -> Text? { Stamp.read(text).map(stamp => "{stamp}") }

test "a time is read with any offset, and written in UTC" {
  expect reread("2027-03-01T09:30:00Z") == "2027-03-01T09:30:00Z"
  expect reread("2027-03-01T09:30:00.000+05:45") == "2027-03-01T03:45:00Z"
}

test "a time has to be a whole minute in the diary's years" {
  text = each(
    "2027-03-01T09:30:01Z",
    "2027-03-01T09:30:00.001Z",
    "1999-12-31T23:59:00Z",
    "3000-01-01T00:00:00Z",
    "0000-01-01T00:00:00+23:59",
    "9999-12-31T23:59:00-23:59",
    "2027-03-01",
  )
  expect Stamp.read(text) is none
}
