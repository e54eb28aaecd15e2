// How the log is read, and what its movements are expected to do.
import server/scenarios
import ./records { Records, file_of, log_of, readings, saved_report, spelled, ten_minutely }

test "a log may have its newest row first, and each movement with no estimate says why"
    with scenarios {
  records = Records {
    log: file_of("time,gate,opening", [
      "19:00,A,1", "13:00,A,11", "10:00,C,1", "07:05,A,1", "05:00,A,2", "03:05,A,2", "00:00,A,1",
    ]),
    levels: file_of("time,level", ["00:00,105", "15:00,105"]),
    gauge: ten_minutely("50x25 70x24 50x84"),
  }

  expect records.run() == saved_report("newest_first")
}

test "one movement gives no travel time, so nothing is checked" with scenarios {
  records = Records { log: log_of(["03:05,A,2"]), gauge: ten_minutely("50x25 70x24") }
  expect records.run() == saved_report("no_travel_time")
}

test "the rows are followed if an a.m. for a p.m. puts their times out of order" with scenarios {
  records = Records {
    log: log_of(["04:05,A,2", "09:05,A,4", "02:05,A,1", "20:05,A,3"]),
    gauge: ten_minutely("50x31 70x30 110x30 50x36 90x18"),
  }

  expect records.run("--travel 1h") == saved_report("rows_followed", 1)
}

test "a group's change leaves out the reservoir's part and the side stream's, in local time"
    with scenarios {
  records = Records {
    log: file_of("time,gate,opening", ["00:00,A,3", "05:05Z,A,4", "06:35,A,5"]),
    tables: "gate,opening,level,flow\nA,0,100,0\nA,0,110,0\nA,10,100,100\nA,10,110,300\n",
    levels: file_of("time,level", ["00:00,105", "06:05,105", "06:35,106", "15:00,106"]),
    gauge: ten_minutely("65x43 86.33x1 89x1 91.67x1 115x17 135x22"),
    side: readings(spelled("5x63 25x25"), wait: 10, start: -30),
  }

  expect records.run("--travel 1h --side-travel 30m --zone Europe/Oslo")
    == saved_report("reservoir_and_side")
}
