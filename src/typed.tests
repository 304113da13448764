fn reprinted(text: Str) -> Text? { TypedNumber.read(text).map(typed => typed.text()) }

test reprinted {
  "3"         => "3"
  "3."        => "3"
  "3.0"       => "3.0"
  "+01187.50" => "1,187.50"
  "-.50"      => "-0.50"
  "-0.00"     => "0.00"
  "4.500e0"   => "4.5"
  "1.20E3"    => "1,200"
  "10e-4"     => "0.001"
  "0.0e-5"    => "0"
  "12,50"     => none
}
