// Tests the list of `where` values that no finisher has.
import server/scenarios
import ./helpers { awards_for, printed, with_tool }

test "a `where` value that no finisher has is listed once, as it's first spelled" with scenarios {
  rules = """
    category "Open" for everyone where "Division" is not "Wheelchiar" places 1 clock gun
    category "Local" for women places 1 clock gun
      where "city" is "Easton" or "Riverside" or "Millbrook"
      where "division" is not "wheelchiar"
    """
  rows = """
    1,Al,M,1990-01-01,25:00,25:00,wheelchair,easton
    2,Di,F,1990-01-01,35:00,35:00,open,Riverside
    3,Jo,F,1990-01-01,DNF,,open,Millbrook
    """
  with_tool(() => {
    expect awards_for(rules, rows, more_headings: ",division,city") == printed("""
      10K, 2027-05-16: 2 finishers

      Open: 1 place by gun time
        1st  25:00  #1  Al

      Local: 1 place by gun time
        1st  35:00  #2  Di

      No finisher has these values, so check their spelling
        "Wheelchiar" in "Division" (line 2)
        "Millbrook" in "city" (line 4)
      """)
  })
}

test "a listed value has its own line, and is compared as `where` compares it" with scenarios {
  rules = """
    category "A" for everyone age groups 0-39, 40+ places 1 clock gun
      where "Gender" is "male" or "Woman"
        or "F" or
        "nb"
      where "name" is not "St  Ives" or "st ives" or "F" or "\u{1b}[2J"
    """
  with_tool(() => {
    expect awards_for(rules, "1,Al,M,1990-01-01,25:00,").stdout.cut_text("spelling\n").1 == """
        "Woman" in "Gender" (line 3)
        "nb" in "Gender" (line 5)
        "St  Ives" in "name" (line 6)
        "F" in "name" (line 6)
        "\u{fffd}[2J" in "name" (line 6)

      """
  })
}
