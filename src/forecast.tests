import ./helpers { moves_of, plan_of }

// Each rack takes a hundredth of the acid, and the still rinse keeps nearly all of it.
fn forecast_for(days: Int) -> Forecast {
  plan = plan_of(
    "bath acid 10 L; holds nitric 100 g/L; renew when nitric below 94.5 g/L; rinse still 9.9 L;"
      + "load l film 100 mL; recipe r; dip acid 1 min drain 0 s; dip still 1 min drain 0 s;"
      + "rack A load l recipe r ready 08:00; rack B load l recipe r ready 09:00;"
      + "limit 250 mg; flows 0 L/min"
  )

  look_ahead(plan, moves_of(plan), [0], days)
}

test "a bath that lasts for six racks is due on the third day, and every third day after" {
  expect forecast_for(2).tanks == [Outlook {}, Outlook {}]
  acid = forecast_for(10).tanks[0].renewals
  expect acid.count == 3
  expect acid.first is some(Due { day: 3, service: Service { time: 32_460, rack: some(1), .. } })
}

test "a rinse that fouls from day to day is noticed" {
  expect forecast_for(1).first_failure is none
  expect forecast_for(10).first_failure == Failure { day: 2, rack: 0 }
}
