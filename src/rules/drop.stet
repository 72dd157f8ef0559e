// The couple drops a request by approving a version from before it. These rules are about doing
// that to a photo that's in several products.
import ./approval { History }

// A photo's last approval in one product.
pub data Latest { version: Int, revision: Size }

// That for each product that has the photo now, or none where it has had no approval.
pub type Standing = List<Latest?>

// Approving `version` everywhere would keep it in one product, and replace another version in
// another.
pub fn products_differ(standing: Standing, version: Int) -> Bool {
  approved = standing.filter_map(latest => latest?.version)
  approved.has(version) and approved.any(other => other != version)
}

// The numbers of the requests that are to be closed as dropped, after an approval.
pub fn newly_dropped(history: History, standing: Standing) -> List<Int> {
  // That's each open request that every product with the photo has been approved since.
  claim every number: Int {
    result.has(number) == any index in 0..history.entries.size {
      history.entries[index] is :requested(request, _)
        and request == number
        and not history.dropped.has(number)
        and (every latest in standing { latest is some(approval) and approval.revision > index })
        and every later in index..history.entries.size {
          if history.entries[later] is :uploaded(version) {
            not history.first_approved.has(version)
              and every latest in standing { latest?.version != version }
          }
        }
    }
  }

  // The requests before a version that's been approved were met, and not dropped.
  last_answer = history.entries.find_last_where(entry => {
    entry is :uploaded(version)
      and (history.first_approved.has(version)
        or standing.any(latest => latest?.version == version))
  }) else 0

  var numbers = List<Int>()
  for index in last_answer..history.entries.size {
    :requested(number, _) = history.entries[index] else continue
    is_seen = standing.all(latest => latest is some(approval) and approval.revision > index)
    if is_seen and not history.dropped.has(number) { numbers.push(number) }
  }

  numbers
}
