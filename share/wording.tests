import ./periods { march, new_year, on }

expect day(on(3, 7)) == "Sun, Mar 7"

test "a period repeats neither its month nor its year" {
  expect period(march(8, 8)) == "Mar 8, 2027"
  expect period(march(8, 12)) == "Mar 8–12, 2027"
  expect period(Period.between(on(3, 29), on(4, 2))) == "Mar 29 – Apr 2, 2027"
  expect period(new_year) == "Dec 30, 2027 – Jan 5, 2028"
}

expect list([]) == "" and list(["Ann"]) == "Ann" and list(["Ann", "Bo", "Cy"]) == "Ann, Bo and Cy"
