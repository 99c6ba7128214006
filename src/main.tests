// These tests are of the options and the line, which are read before any server is called. The
// tests of whole runs are in end_to_end/.
import server/scenarios { Peers, run_command }
import ./end_to_end/fakes {
  Servers, expect_failure, run_without_urls, the_4th, usual_line, with_servers,
}
import ./samples { morning }

with scenarios
with Peers = Servers {}

test "a time of day is kept, and so is its offset from UTC" {
  expect Time.read("2026-03-02T09:30:00.250+01:00") == Time { moment: morning + 30m + 250ms }
}

test "the extra hours don't make up for dates that are in the wrong order" {
  dates = each(
    "--from 2026-05-05 --before 2026-05-05",
    "--from 2026-05-05T00:30:00Z --before 2026-05-05",
    "--from 2026-05-05T01:00:00+01:00 --before 2026-05-05",
    "--from 2026-05-05T00:59:59Z --before 2026-05-04T23:00:00Z",
  )
  expect_failure(run_without_urls(dates), 2, "earlier")
}

test "a mistake in the command or the table exits with 2" {
  (options, line, message) = each(
    ("--from 2026-03-02 --before 2026-03-02", usual_line, "earlier than --before"),
    ("--from March --before 2026-03-02", usual_line, "--from"),
    ("--from 2026-03-02 --before 2026-03-03 --top 0", usual_line, "--top"),
    ("--from 2026-03-02 --before 2026-03-03 --max-length 0", usual_line, "--max-length"),
    (the_4th, "position_m,knm_per_kn\n0,0\n10,x\n", "line 3"),
  )
  expect_failure(run_without_urls(options, line), 2, message)
}

test "a line that isn't there exits with 2" {
  with_servers(
    usual_line,
    () => expect_failure(run_command("gone.csv {the_4th}"), 2, "no such file"),
  )
}

test "the lanes and their columns are checked before the settings" {
  (named, line, message) = each(
    ("1:up,2:down,1:down", usual_line, "--lanes"),
    ("1:off,2:off", usual_line, "--lanes"),
    ("-1:up", usual_line, "--lanes"),
    ("", usual_line, "--lanes"),
    ("1:up,2:down", "position_m,knm_per_kn,lane_1\n0,0,0\n10,6,6\n30,0,0\n", "lane_2"),
    ("1:up,2:off", "position_m,lane_1,lane_2\n0,0,0\n10,0,3\n", "every value is 0"),
    (
      "99:down,3:off,0:up",
      "lane_99,position_m,lane_0,lane_5\n0,0,0,a\n-3,10,0,b\n0,30,0,c\n",
      "STATION_URL",
    ),
  )
  expect_failure(run_without_urls("{the_4th} --lanes {named}", line), 2, message)
}

test "an empty cell is refused, in other words with --lanes than without" {
  (options, column, message) = each(
    (the_4th, "knm_per_kn", "knm_per_kn: is empty, but must be a number, on line 3"),
    ("{the_4th} --lanes 1:up", "lane_1", "lane_1: must be a number, on line 3"),
  )
  expect_failure(run_without_urls(options, "position_m,{column}\n0,0\n10,\n30,0\n"), 2, message)
}

test "a blank row is skipped, and the line is checked once it's rounded" {
  (rows, message) = each(
    ("0,0\n,\n10,6\n30,0\n", "STATION_URL"),
    ("0,0\n0.0004,6\n30,0\n", "at least 1 mm"),
    ("0,0\n10,0.0000004\n30,0\n", "every value is 0"),
  )
  expect_failure(run_without_urls(the_4th, "position_m,knm_per_kn\n{rows}"), 2, message)
}

test "if --lanes is given twice, the last one counts" {
  line = "position_m,lane_7\n0,0\n10,6\n30,0\n"
  expect_failure(run_without_urls("{the_4th} --lanes 1:up --lanes 07:down", line), 2, "STATION_URL")
}

test "a long line and a long list are checked before the settings" {
  rows = List.filled_by(1_001, x => "{x},{F64(min(x, 1_000 - x)) / 2.0}\n").join("")
  repeated = rows.replace("699,150.5\n", "699,150.5\n699,150.5\n")
  (options, body, message) = each(
    (the_4th, rows[..], "STATION_URL"),
    (the_4th, repeated[..], "influence line"),
    ("{the_4th} --top 1000000", "0,0\n10,6\n30,0\n", "STATION_URL"),
    ("{the_4th} --top 0", "0,0\n10,6\n30,0\n", "--top"),
  )
  expect_failure(run_without_urls(options, "position_m,knm_per_kn\n{body}"), 2, message)
}

test "where the scales are is checked against the line, before the settings" {
  near = "position_m,knm_per_kn\n0,0\n10,6\n30,0\n"
  far = "position_m,knm_per_kn\n5000,0\n5010,6\n5030,0\n"
  (meters, line, message) = each(
    ("-1000", near, "STATION_URL"),
    ("1030.001", near, "--scales-at has to be from -1000.000 to 1030.000"),
    ("6030", far, "STATION_URL"),
    ("3999.999", far, "--scales-at has to be from 4000.000 to 6030.000"),
    ("15e-1", near, "STATION_URL"),
    ("1.5000", near, "STATION_URL"),
  )
  expect_failure(run_without_urls("{the_4th} --scales-at {meters}", line), 2, message)
}

test "the scales' range goes by the line's ends, whichever lanes are named" {
  options = "{the_4th} --lanes 2:down --scales-at -1020.001"
  line = "position_m,lane_2\n-20,0\n0,6\n10,0\n"
  expect_failure(run_without_urls(options, line), 2, "from -1020.000 to 1010.000")
}

test "a mistake in the line is reported before one in where the scales are" {
  line = "position_m,knm_per_kn\n0,0\n"
  expect_failure(run_without_urls("{the_4th} --scales-at 5000", line), 2, "two rows")
}

test "anything but a number of meters with up to three places is refused" {
  meters = each("", "1.0005", "-0.0001", "ten", "10m", "1,000", "nan", "inf", "-9e15", "1e99")
  expect_failure(run_without_urls("{the_4th} --scales-at {meters}"), 2, "--scales-at")
}
