test could_be_code_zero {
  "0"           => true
  "00"          => true
  "EOF0"        => true
  "\u{feff}0"   => true
  "saved at 10" => true
  "10"          => false
  "999"         => false
  "EOF"         => false
}
