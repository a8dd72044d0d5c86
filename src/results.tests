// Tests reading a whole results file, and reporting all that is wrong with it.
import ./finishers { Finisher }
import ./helpers { bibs, complaints, full_header, read_finishers }

test "columns are found by their headings, however the file is laid out" {
  text = each(
    "bib,name,gender,born,gun,chip\n7,Ann Lee,F,1985-03-27,38:10,38:05.5",
    "\u{feff}Chip; Gun ;Club;Born;Gender;Name;BIB\r\n38:05.5;38:10;;1985-03-27;female; Ann Lee;7\r\n",
  )
  ann = Finisher {
    bib: "7",
    name: "Ann Lee",
    gender: :woman,
    age: 42,
    gun: 2_290_000,
    chip: 2_285_500,
  }

  expect read_finishers(text) == [ann]
}

test "a race may have no finishers" {
  expect bibs(each(full_header, "bib,name,gender,born,gun,chip,\"5K\nsplit\"\n,,\n7,Al,,,DNF,,"))
    == []
}

test "every bad row is reported" {
  rows = """
    1,A,Q,,30:00,,
    2,A,F,27/3/85,30:00,,
    3,A,F,2027-05-17,30:00,,
    4,A,F,,0:00,,
    5,A,F,,,30:00,
    6,A,F,,30:00,30:01,
    7,A,F,,30:00,,protest
    8,A,F,,,,finished
    ,A,F,,30:00,,
    9,A,F,,DQ,,
    9,A,F,,30:00,,
    """
  expect complaints(full_header + rows) == [
    `2: the gender is "Q", but should be F, M, X or blank`,
    `3: the birth date is "27/3/85", but should be a date such as 1985-03-27`,
    `4: the birth date 2027-05-17 is after race day`,
    `5: the gun time is "0:00", but should be a time such as 38:10 or 1:02:03.4`,
    `6: the gun time is "", but should be a time such as 38:10 or 1:02:03.4`,
    `7: the chip time 30:01 is longer than the gun time 30:00`,
    `8: the status is "protest", but should be blank, OK, finished, DNF, DNS, DQ or DSQ`,
    `9: the gun time is "", but should be a time such as 38:10 or 1:02:03.4`,
    `10: the bib is blank`,
    `12: bib 9 is also on line 11`,
  ]
}

test "a row with too few or too many cells is reported, and so are the bad rows after it" {
  expect complaints(full_header + "1,A,,,30:00,\n2,Lee, Ann,,,30:00,,\n,A,,,30:00,,") == [
    "2: a row has a different number of cells than the header",
    "3: a row has a different number of cells than the header",
    "4: the bib is blank",
  ]
}

test "missing headings and broken CSV are reported" {
  expect complaints("bib,name,gender,gun\n")
    == [`1: the first row has no heading for "born", "chip"`]
  expect complaints(full_header + "1,\"A,F,,30:00,,\n") == ["2: a quote isn't closed"]
}

test "the bad rows above broken CSV are reported with it" {
  expect complaints(full_header + ",A,,,30:00,,\n2,B \"Bo\",,,30:00,,\n,C,,,30:00,,")
    == ["2: the bib is blank", "3: an unquoted cell contains a quote"]
}
