// Reads a provider's list one entry at a time, so that a malformed one can't hide the others.
import json { Json, RawJson }

// `number` counts from 1, across pages. `reason` says what's wrong within the entry, and `refusal`
// says it of the whole reply, for when none of the list is used.
pub data Unreadable { number: Int, name: Text?, reason: Text, refusal: Text }

pub data Entries<T> { good: List<T>, unreadable: List<Unreadable> = [] }

pub fn Entries.size(self) -> Int { @good.size + @unreadable.size }

// Every entry that's well formed is used, none is made up, and the rest are counted as unreadable.
pub spec fn are_read_from<T: Json + Owned + Equal>(entries: Entries<T>, listed: [RawJson]) -> Bool {
  entries.good.size + entries.unreadable.size == listed.size
    and entries.good == listed.filter_map(entry => decoded<T>(entry))
}

fn decoded<T: Json + Owned>(entry: RawJson) -> T? {
  entry.decode<T>() catch _ { none }
}

// Reads the list in this field of a reply, which follows `earlier` entries on other pages.
pub fn read<T: Json + Owned + Equal>(
  field: Str,
  listed: [RawJson],
  earlier: Int,
  name_of: fn(RawJson) -> Text?,
) -> Entries<T> {
  claim are_read_from(result, listed)

  var entries = Entries<T> { good: [] }
  for at, entry in listed {
    invariant are_read_from(entries, listed[..at])

    entries.good.push(entry.decode<T>() catch e {
      path = if e.path.is_empty() { "{field}[{at}]" } else { "{field}[{at}].{e.path}" }
      entries.unreadable.push(Unreadable {
        number: earlier + at + 1,
        name: name_of(entry),
        reason: if e.path.is_empty() { "it {e.reason}" } else { "{e.path}: {e.reason}" },
        refusal: "{path}: the response isn't the expected JSON: {e.reason}",
      })

      continue
    })
  }

  entries
}

// Returns none unless the entry has some text in this field.
pub fn text_in(entry: RawJson, field: Str) -> Text? {
  options = json.Options { allow_duplicates: true, keep_deeper_raw: true }
  document = json.parse_with(entry.text(), options) catch _ { return none }
  text = try document.at(field).as_text()
  if text.is_blank() { none } else { text }
}
