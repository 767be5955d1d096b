import ./periods { march, new_year, on }
import ./weeks { week_of }

expect day(on(3, 7)) == "Sun, Mar 7" and full_date(on(3, 7)) == "Mar 7, 2027"

test "a period repeats neither its month nor its year" {
  expect period(march(8, 8)) == "Mar 8, 2027"
  expect period(march(8, 12)) == "Mar 8–12, 2027"
  expect period(Period.between(on(3, 29), on(4, 2))) == "Mar 29 – Apr 2, 2027"
  expect period(new_year) == "Dec 30, 2027 – Jan 5, 2028"
}

expect list([]) == "" and list(["Ann"]) == "Ann" and list(["Ann", "Bo", "Cy"]) == "Ann, Bo and Cy"

test "a week names its days, or the ends of a run of three or more" {
  expect ["12345", "234", "45", "125", "3"].map(days => week(week_of(days)))
    == ["Mon to Fri", "Tue to Thu", "Thu and Fri", "Mon, Tue and Fri", "Wed"]
}
