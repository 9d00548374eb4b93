import smtp

const letters = "az09-éüßñжяλ中例え한𠀋".char_list()

type Letter = Int where 0 <= it <= 16
type Label = List<Letter> where 1 <= it.size <= 8

// The mail library's encoder, which shares no code with this module.
fn in_ascii(host: Str) -> Text {
  address = smtp.Address.parse_international("ann@{host}") else panic("that's an address")
  "{address.with_ascii_domain().as_str().trim_prefix("ann@")}"
}

test "every spelling of a host name comes to the one that people read" (
  first: Label,
  second: Label,
) {
  labels = [first, second].map(label => "x{label.map(at => "{letters[at]}").join("")}x")
  host = "{labels.join(".")}.org"
  ascii = in_ascii(host)

  // A label with hyphens in its third and fourth places is reserved, and has no xn-- form.
  expect ascii.is_ascii() or labels.any(label => label.char_list() is [_, _, '-', '-', ..])

  for spelling in [host, unicode.nfd(host), ascii, ascii.upper_ascii()] {
    expect canonical(spelling) == host
    expect canonical(" Ann@{spelling}.") == "ann@{host}"
  }
}
