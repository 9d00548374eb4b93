// Host names and email addresses, which two providers may spell differently.
import unicode
import ./punycode

// Returns the one spelling by which a name is compared and printed.
pub fn canonical(name: Str) -> Text {
  lower = unicode.lower(unicode.trim(name).trim_suffix("."))
  unicode.nfc(match lower.cut_last('@') {
    (user, some(host)) => "{user}@{readable(host)}"
    (host, none) => readable(host)
  })
}

fn readable(host: Str) -> Text {
  host.split('.').map(label => punycode.decode(label) else "{label}").join(".")
}

expect canonical(" Ann@Harbor.ORG. ") == "ann@harbor.org"
expect canonical("xn--p1ai@xn--p1ai") == "xn--p1ai@рф"

// An address that's empty or only spaces counts as left out.
pub fn unless_blank(address: Str?) -> Str? {
  given = try address
  if given.is_blank() { none } else { given }
}

// Returns the part of an address that follows the @.
pub fn mail_host(address: Str) -> Str {
  claim not result.has('@')
  claim if address.has('@') { address.ends_with("@" + result) } else { result == "" }

  address.cut_last('@').1 else ""
}

const foreign_punctuation = ascii_set("!\"#$%&'()+,/:;<=>?@[\\]^`\{|\}~")

// A wildcard counts, and so does a name in any alphabet. A URL or a name with a port doesn't.
pub fn is_host_name(name: Str) -> Bool {
  not name.is_empty() and name.bytes.find_in(foreign_punctuation) is none
}

pub fn is_address(address: Str) -> Bool {
  (user, some(host)) = address.cut('@') else return false
  not user.is_empty() and is_host_name(host)
}

// Whether the host has this name, or ends in a dot and this name.
pub spec fn is_within(host: [u8], name: [u8]) -> Bool {
  start = host.size - name.size
  start >= 0 and host[start..] == name and (start == 0 or host[start - 1] == '.')
}

// Returns the host name, and then each name that it's under.
pub fn enclosing(host: Str) -> List<Text> {
  claim every name: Text { result.has(name) == is_within(host, name) }

  var found = List<Text>(), rest = host
  loop {
    invariant is_within(host, rest)
    invariant every name: Text {
      found.has(name) == (is_within(host, name) and name.size > rest.size)
    }

    found.push(rest)
    rest = rest.cut('.').1 else return found
  }
}

expect enclosing("www.harbor.org") == ["www.harbor.org", "harbor.org", "org"]
