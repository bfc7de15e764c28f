fn last_line(timetabled: Progress, baseline: Progress) -> Text {
  comparison(timetabled, baseline).lines().last() else panic("a comparison has a line")
}

fn took(seconds: Int) -> Progress { Progress { size: 1000, time: seconds * second } }

test "the time saved is a share of the time that one at a time takes" {
  expect comparison(took(100), took(400)) == """
    Time to collect 1,000 bytes
      by the timetable  0:01:40
      one at a time     0:06:40
      time saved        0:05:00 (75%)

    """
}

test "a timetable that was slower says so" {
  expect last_line(took(110), took(100)) == "  time lost         0:00:10 (10%)"
}

test "time is called saved just when the timetable wasn't slower, however the times round" {
  times = [1, 499_999, 500_000, second, 1_499_999, 1_500_000, 3600 * second]
  timetabled = Progress { size: 1000, time: each(times) }
  baseline = Progress { size: 1000, time: each(times) }
  expect last_line(timetabled, baseline).contains("saved") == (timetabled.time <= baseline.time)
}

test "no saving is claimed without two times to compare" {
  expect last_line(took(100), Progress { size: 64, time: 900 * second })
    == "  one at a time     gave up after 64 bytes"
  expect comparison(Progress {}, Progress {})
    == "No bytes were collected, so there's no time saved.\n"
}
