import csv

fn hundredths(text: Str) -> Int? { WrittenAmount.read(text)?.value.units }

test hundredths {
  "0"                    => 0
  "12.5"                 => 1250
  "10000000000000000"    => 1_000_000_000_000_000_000
  "10.0000"              => 1000
  "10.000"               => none
  "10.0001"              => none
  "1.23E+11"             => none
  "1e3"                  => none
  "-0.01"                => none
  "10000000000000000.01" => none
  ""                     => none
}

fn kind_of(text: Str) -> Kind? { WrittenKind.read(text)?.value }

test kind_of {
  "withdrawal" => :withdrawal
  "Withdrawal" => :withdrawal
  "DEPOSIT"    => :deposit
  "dEpOsIt"    => :deposit
  "deposits"   => none
  ""           => none
}

fn ms_of(text: Str) -> Int? { WrittenTime.read(text)?.value.ms_since_midnight() }

test "every hour of the day is read, with or without a leading zero" {
  hour = each(0..24)
  (rest, ms) = each((":00", 0), (":30", 1_800_000), (":30:15", 1_815_000), (":00:01.25", 1250))
  expect ms_of("{hour}{rest}") == hour * 3_600_000 + ms
  expect ms_of("{hour.zero_pad(2)}{rest}") == hour * 3_600_000 + ms
}

test "only the hour may be short, and the clock has 24 hours" {
  expect ms_of(each("1:30 PM", "9:30am", "24:00", "9:5", "9:30:5", "9", ":30", "009:30", ""))
    is none
}

fn date_of(text: Str) -> Text? { WrittenDate.read(text)?.text() }

test date_of {
  "2027-01-10"             => "2027-01-10"
  "2027-01-10 00:00:00"    => "2027-01-10"
  "2027-01-10 0:00:00"     => "2027-01-10"
  "2027-01-10T0:00:00.000" => "2027-01-10"
  "2027-01-10Z"            => "2027-01-10"
  "2027-01-10-23:59"       => "2027-01-10"
  "2027-01-10T00:00:00Z"   => none
  "2027-01-10 10:00:00"    => none
  "2027-01-10 9:30:00"     => none
  "2027-01-10:00:00"       => none
}

data DateRow { date: time.Date }
DateRow is csv.Csv

test "with a two-digit hour, a date is read just as the CSV library reads one" {
  for date in ["2027-01-10", "2027-02-30", "2027-1-10", "2027-01-1é"] {
    for mark in ["", " ", "T", "t", "_", "  "] {
      for clock in ["", "00", "00:00", "00:00:00", "00:00:01", "24:00:00"] {
        for end in [
          "", ".", ".0", ".000", ".001", ".0001", ".000000000", ".0000000000", ".0000000001", ",0",
          "Z", "z", "+00:00", "-23:59", "+24:00", "+03:60", "+3:00", "+03", "+0300", "+03:00:00",
        ] {
          text = date + mark + clock + end
          rows = csv.decode<DateRow>("date\n\"{text}\"", ',') catch _ { List<DateRow>() }
          expect (text, WrittenDate.read(text)?.value) == (text, rows.first()?.date)
        }
      }
    }
  }
}
