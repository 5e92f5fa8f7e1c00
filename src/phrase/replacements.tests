import ./checks { hours_from, week }

test "later hours for fewer days replace those that they overlap, and add to others" {
  expect week("Mon-Tue 9-5, Tue 9-12") == "Mo 9-17, Tu 9-12"
  expect week("Mon-Tue 9-12, Mon-Tue 1-5, Tue 10-12") == "Mo 9-12, Mo 13-17, Tu 10-12"
  expect week("Mon-Tue 9-5, Tue 6pm-9pm") == "Mo 9-17, Tu 9-17, Tu 18-21"
  expect week("Mon-Tue 9-5 except open Tue 6pm-9pm") == "Mo 9-17, Tu 18-21"
  expect week("Mon 9-5, closed Sundays except open March 7 10-2") == "Mo 9-17, Su 10-14"
}

test "later hours that overlap some of a weekday's hours replace the rest too" {
  expect hours_from("Mon-Sat 9am-5pm; Mon-Fri 6pm-9pm; Fri 6pm-8pm", "01-08") == "Fr 18-20"
}
