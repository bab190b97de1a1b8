// Passes the shares of a channel such as direct back to the contact that brought the buyer.
import ./contacts { Contact }
import ./orders { Money }
import ./policy { Policy }

pub spec fn may_receive(contact: Contact, policy: Policy) -> Bool {
  contact.kind is :click | :email and not policy.pass_on.has(contact.channel)
}

// The rule for who gets the shares of the contact at `giver`, as claims state it.
pub spec fn rightful_receiver(giver: Int, path: [Contact], policy: Policy) -> Int? {
  contact = path.get(giver) else return none
  if not policy.pass_on.has(contact.channel) { return none }
  path[..giver].find_last_where(earlier => may_receive(earlier, policy))
}

// Whether each receiver is before its giver, and keeps what it's given.
pub spec fn goes_straight_back(receivers: [Int?]) -> Bool {
  every giver in 0..receivers.size {
    if receivers[giver] is some(to) { 0 <= to < giver and receivers[to] is none }
  }
}

// Where the amount at `giver` ends up.
pub spec fn holder_of(giver: Int, receivers: [Int?]) -> Int {
  if 0 <= giver < receivers.size { receivers[giver] else giver } else { giver }
}

// The cents of these amounts that end up at `holder`.
pub spec fn gathered(holder: Int, amounts: [Money], receivers: [Int?]) -> Int {
  latest = amounts.last() else return 0
  own = if holder_of(amounts.size - 1, receivers) == holder { latest.units } else { 0 }
  gathered(holder, amounts[..amounts.size - 1], receivers) + own
}

// For each contact on a path, returns the position of the one that gets its shares, or none if it
// keeps them. Only the path is searched, since the buyer's other contacts mustn't earn anything.
pub fn choose_receivers(path: [Contact], policy: Policy) -> List<Int?> {
  claim result.size == max(path.size, 1)
  claim every i in 0..result.size { result[i] == rightful_receiver(i, path, policy) }
  claim goes_straight_back(result)
  claim if policy.pass_on.is_empty() {
    every receiver in result { receiver is none }
  }

  if path.is_empty() { return [none] }  // An empty path still has its one share.

  var found = List<Int?>(), latest: Int? = none
  for index, contact in path {
    invariant latest == path[..index].find_last_where(earlier => may_receive(earlier, policy))

    if policy.pass_on.has(contact.channel) {
      found.push(latest)
    } else {
      found.push(none)
      if contact.kind != :view { latest = index }
    }
  }

  found
}

// Moves each amount that has a receiver to it, whole.
pub fn pass_on(amounts: [Money], receivers: [Int?]) -> List<Money> {
  proved require receivers.size == amounts.size and goes_straight_back(receivers)
  proved require every amount in amounts { amount >= 0 }

  claim result.size == amounts.size
  claim every i in 0..result.size { result[i].units == gathered(i, amounts, receivers) }

  // No cent is made or lost, and a giver is left with nothing.
  claim result.sum(amount => amount.units) == amounts.sum(amount => amount.units)
  claim every amount in result { amount >= 0 }
  claim every i in 0..receivers.size { receivers[i] is none or result[i] == 0 }
  claim if every receiver in receivers { receiver is none } { result == amounts }

  // If only one contact has anything, as under first and last contact, its holder gets just that.
  claim every giver in 0..amounts.size {
    every holder in 0..result.size {
      if every i in 0..amounts.size { i == giver or amounts[i] == 0 } {
        result[holder] == if holder_of(giver, receivers) == holder { amounts[giver] } else { 0 }
      }
    }
  } by {
    lone_amount(giver, holder, amounts, receivers)
  }

  var held = copy amounts
  for giver, receiver in receivers {
    invariant every i in giver..held.size { held[i] == amounts[i] }
    invariant every i in 0..held.size {
      gathered(i, amounts[..giver], receivers) == if i < giver { held[i].units } else { 0 }
    }

    if receiver is some(to) {
      held[to] += held[giver]
      held[giver] = 0
    }
  }

  held
}

// Amounts of zero add nothing to what a holder gathers.
proof fn lone_amount(giver: Int, holder: Int, amounts: [Money], receivers: [Int?]) {
  require every i in 0..amounts.size { i == giver or amounts[i] == 0 }

  claim gathered(holder, amounts, receivers)
    == if 0 <= giver < amounts.size and holder_of(giver, receivers) == holder {
      amounts[giver].units
    } else {
      0
    }

  if amounts.size > 0 {
    lone_amount(giver, holder, amounts[..amounts.size - 1], receivers)
  }
}
