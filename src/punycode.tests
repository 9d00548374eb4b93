test decode {
  "xn--bcher-kva"                 => "bücher"
  "xn--p1ai"                      => "рф"
  "xn--ihqwcrb4cv8a8dqg056pqjye"  => "他们为什么不说中文"
  "bcher-kva"                     => none
  "xn--"                          => none
  "xn--harbor-"                   => none
  "xn--bcher-kv"                  => none
  "xn--bcher-k_a"                 => none
  "xn--999999999999999999999999a" => none
}

test "no label, however damaged, passes for an ASCII name" (digits: List<u8>) {
  symbols = "{digit_values}-"
  var label = "xn--"
  for digit in digits { label.push(symbols[digit % 37]) }
  if decode(label) is some(name) { expect not name.is_ascii() }
}
