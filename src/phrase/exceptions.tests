import ./checks { week }

test "an exception to a closure is held" {
  expect week("Mon-Fri 9-5, closed for lunch except Wed")
    == "ambiguous: closed for lunch | except Wed"
  expect week("24/7, closed Mar 1-5 except Mar 3") == "ambiguous: closed Mar 1-5 | except Mar 3"
}

test "an exception that may be to one clause or to them all is held" {
  expect week("Mon-Fri 9-5, Sat 9-1 except July 1 to August 31")
    == "ambiguous: Mon-Fri 9-5 | except July 1 to August 31"
  expect week("sam 9h-13h (fermé du 1er juillet au 31 août), lun-ven 9h-17h")
    == "ambiguous: fermé du 1er juillet au 31 août | lun-ven 9h-17h"
  expect week("weekdays 9-5, weekdays 6pm-9pm except Friday")
    == "ambiguous: weekdays 9-5 | except Friday"
  expect week("Mon 9-5, Mon 6pm-9pm except the first Monday")
    == "ambiguous: Mon 9-5 | except the first Monday"
}

test "an exception is read if it closes the same days either way, or can only be to all clauses" {
  expect week("Mon 9-5, Sat 9-1 except the first Saturday") == "Mo 9-17"
  expect week("Mon 9-5, Sat 9-1, except March 1 and 6") == ""
  expect week("Mon 9-5, Sat 9-1, closed March 1-6") == ""
  expect week("weekends 9-5 except Sunday; first Sunday 10-2") == "Sa 9-17, Su 10-14"
}

test "an exception that may be to just the holidays, or to just some of them, is held" {
  expect week("Mon-Fri 9-5, Sat 9-1 except holidays") == "ambiguous: Mon-Fri 9-5 | except holidays"
  expect week("daily 9-5; holidays 10-2 except Dec 25") == "ambiguous: daily 9-5 | except Dec 25"
  expect week("daily 9-5; holidays 10-2 (closed Sun)") == "ambiguous: daily 9-5 | closed Sun"
  expect week("holidays 10-2 except Sundays") == "ambiguous: holidays 10-2 | except Sundays"
  exception = each("except Sundays", "except open Sundays 12-2")
  expect week("Mon 9-5; holidays 10-2 {exception}") == "ambiguous: holidays 10-2 | {exception}"
}
