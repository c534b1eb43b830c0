fn hundredths(text: Str) -> Int? { WrittenAmount.read(text)?.value.units }

test hundredths {
  "0"                    => 0
  "12.5"                 => 1250
  "10000000000000000"    => 1_000_000_000_000_000_000
  "10.0000"              => 1000
  "10.000"               => none
  "10.0001"              => none
  "1.23E+11"             => none
  "1e3"                  => none
  "-0.01"                => none
  "10000000000000000.01" => none
  ""                     => none
}
