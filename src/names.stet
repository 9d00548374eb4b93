// Host names and email addresses, which two providers may spell differently.
import unicode

pub fn canonical(name: Str) -> Text { unicode.lower(unicode.trim(name).trim_suffix(".")) }

expect canonical(" Ann@Harbor.ORG. ") == "ann@harbor.org"

// Returns the part of an address that follows the @.
pub fn mail_host(address: Str) -> Str { address.cut_last('@').1 else "" }

// Returns the host name, and then each name that it's under.
pub fn enclosing(host: Str) -> List<Text> {
  var found = List<Text>(), rest = host
  loop {
    found.push(rest)
    rest = rest.cut('.').1 else return found
  }
}

expect enclosing("www.harbor.org") == ["www.harbor.org", "harbor.org", "org"]
