test parse_pouch_line {
  "warmer pouch 7"        => some(7)
  " Warmer\tPOUCH  -7 \r" => some(-7)
  "warmer pouch"          => none
  "warmer pouch 7 ideas"  => none
  "warmer pouches 7"      => none
}

test parse_seat_line {
  "x human", :x       => some(:human)
  " O  Expert ", :o   => some(:expert)
  "o human", :x       => none
  "x cat", :x         => none
  "x human human", :x => none
}
