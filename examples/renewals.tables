input tenure: 0..600                # months as a subscriber
input region: city, suburbs, rural
input days: 1..7                    # deliveries a week

table loyalty: unique
  tenure
  < 12   => new
  12..59 => regular
  >= 60  => veteran

table renewal: first
  loyalty | region    | days
  veteran | -         | -    => "25% off"
  -       | not rural | >= 6 => "15% off"
  regular | -         | -    => "10% off"

table gifts: collect
  renewal | tenure | region
  -       | >= 120 | -      => "anniversary mug"
  none    | -      | -      => "digital trial"
  -       | >= 60  | city   => "museum pass"
