// Passes the shares of a channel such as direct back to the contact that brought the buyer.
import ./contacts { Contact }
import ./orders { Money }
import ./policy { Policy }

// For each contact on a path, returns the position of the one that gets its shares, or none if it
// keeps them. Only the path is searched, since the buyer's other contacts mustn't earn anything.
pub fn receivers(path: [Contact], policy: Policy) -> List<Int?> {
  var found = List<Int?>(), latest: Int? = none
  for index, contact in path {
    if policy.pass_on.has(contact.channel) {
      found.push(latest)
    } else {
      found.push(none)
      if contact.kind != :view { latest = index }
    }
  }

  found
}

// Moves each amount that has a receiver to it, whole.
pub fn pass_on(amounts: [Money], receivers: [Int?]) -> List<Money> {
  var held = copy amounts
  for giver, receiver in receivers {
    if receiver is some(to) {
      held[to] += held[giver]
      held[giver] = 0
    }
  }

  held
}
