// What the technician is told about a script.

import ./container { Layout }
import ./script { Patch }
import ./search { Occurrences }

// Returns a line for each patch, which says where its signature was found.
pub fn locations(layout: Layout, patches: [Patch], found: [Occurrences]) -> Text {
  require found.size == patches.size

  var report = ""
  for index, patch in patches {
    report.add("{patch.name}: signature {location(layout, found[index])}\n")
  }

  report
}

fn location(layout: Layout, occurrences: Occurrences) -> Text {
  places = occurrences.first_offsets.map(offset => layout.describe(offset)).join(", ")
  unlisted = occurrences.count - occurrences.first_offsets.size
  match occurrences.count {
    0 => "not found"
    1 => "found at {places}"
    _ if unlisted > 0 => "found {occurrences.count} times, at {places} and {unlisted} more"
    else => "found {occurrences.count} times, at {places}"
  }
}
