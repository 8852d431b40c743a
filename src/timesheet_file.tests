const names: List<Text> = ["pension", "gym"]

fn roster_in(text: Str) -> Roster {
  source.read_text(text, 1000, file => read(file, names), whole => check(whole, names)).0
}

fn mistake_in(text: Str) -> Text {
  _ = roster_in(text) catch e { return e.message }
  "it was accepted"
}

test "columns are found by name, and a deduction's is optional" {
  roster = roster_in(
    "rate,gym,worker,hours\r\n20,,ann,37.5\r\n9999.99,2.5%,\"Bo, Jr\",744\r\n0,7,cy,0\r\n"
  )
  sheet = roster.timesheet(0, [0, 1, 2])
  expect roster.ids == [Ids.of(["ann", "Bo, Jr", "cy"])]
  expect sheet.hours == [37_50, 744_00, 0]
  expect sheet.rates == [20_00, 9_999_99, 0]
  expect sheet.choices.map(column => column.map(charges.unpack))
    == [[:standard, :standard, :standard], [:standard, :share(25_000), :fixed(7_00)]]
}

test "a number that's out of range or inexact is refused" {
  cell = each("", "-1", "10000", "1.005", "ten", " 1")
  expect mistake_in("worker,hours,rate\na,{cell},1\n")
    == "line 2: hours: expected 0.00 to 744.00, but found \"{cell}\""
  expect mistake_in("worker,hours,rate\na,1,{cell}\n")
    == "line 2: rate: expected 0.00 to 9999.99, but found \"{cell}\""
}

test "a worker's own charge has to be an amount or a percentage" {
  cell = each("%", "100.01%", "-1%", "1.00001%", "-1", "37200000.01", "1.005")
  expect mistake_in("worker,hours,rate,gym\na,1,1,{cell}\n")
    == "line 2: gym: expected 0.00 to 37200000.00, 0% to 100%, or nothing, but found \"{cell}\""
}

test "nobody is paid twice" {
  expect mistake_in("worker,hours,rate\na,1,1\nb,1,1\na,2,2\n") == `line 4: "a" is listed twice`
  expect mistake_in("worker,hours,rate\na,1,1\na ,1,1\n")
    == `line 3: worker: expected an id with no space around it, but found "a "`
}

test "a missing or unknown column is refused" {
  expect mistake_in("") == `there's no "worker" column`
  expect mistake_in("worker,hours\n") == `there's no "rate" column`
  expect mistake_in("worker,hours,rate,gim\n")
    == `the column "gim" is unknown, and isn't a deduction in the rules`
}
