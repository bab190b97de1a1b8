// Shows one order's path, and why each of its buyer's contacts did or didn't earn from it.
import printf
import time
import unicode
import ./contacts { Contact }
import ./credit { Share }
import ./customer { Customer }
import ./display { money }
import ./history { History }
import ./orders { Order }
import ./policy { Policy }
import ./road { Purchase }

pub data NoSuchOrder { id: Text }

pub fn render(history: History, order_id: Str, policy: Policy) -> Text {
  for buyer, customer in history.customers {
    order = customer.orders.first_where(each => each.id == order_id) else continue
    shares = customer.shares_of(order, policy)
    heading = "Order {order.id}: {money(order.amount)} from {buyer} at {when(order.at)}"
    var text =
      "{printf.replace_control_chars(heading)}\n\n{contact_table(customer, order, shares, policy)}"
    if not order.returns.is_empty() { text.add("\n{returns_table(order, shares)}") }
    return text
  }

  fail NoSuchOrder { id: order_id }
}

fn contact_table(customer: Customer, order: Order, shares: [Share], policy: Policy) -> Text {
  purchase = customer.purchase_at(order.at)
  var rows: List<List<Text>> = [header("Earned")], unlisted = shares
  for contact in customer.contacts {
    if unlisted.first() is some(share) and share.contact == contact {
      var row = label(contact) + display.method_cells(share.earned)
      if share.passed_to is some(receiver) { row.push("passed to {shares[receiver].channel()}") }
      rows.push(row)
      unlisted = unlisted[1..]
    } else {
      rows.push(label(contact) + ["-", "-", "-", reason(contact, purchase, policy)])
    }
  }

  for share in unlisted {
    rows.push(share_label(share) + display.method_cells(share.earned))
  }

  layout(rows)
}

fn reason(contact: Contact, purchase: Purchase, policy: Policy) -> Text {
  match road.judge(contact, purchase, policy) {
    :payment_page => "from a payment page"
    :after_order => "after the order"
    :before_previous_order => "before the previous order"
    :expired => "beyond its limit of {display.span(policy.limit_for(contact))}"
    :counts => panic("a contact that counts has a share")
  }
}

fn returns_table(order: Order, shares: [Share]) -> Text {
  var text = "", rows: List<List<Text>> = [header("Taken back")]
  for refund in order.returns {
    text.add("Returned {money(refund.amount)} at {when(refund.at)}\n")
  }

  for share in shares {
    rows.push(share_label(share) + display.method_cells(share.earned.minus(share.kept)))
  }

  "{text}\n{layout(rows)}"
}

fn header(title: Str) -> List<Text> { [Text(title), "Type", "Channel"] + display.method_titles() }

fn label(contact: Contact) -> List<Text> { [when(contact.at), contact.kind.name, contact.channel] }

fn share_label(share: Share) -> List<Text> {
  if share.contact is some(contact) { label(contact) } else { ["", "", share.channel()] }
}

fn layout(rows: [List<Text>]) -> Text {
  unicode.format_table(rows, [:left, :left, :left, :right, :right, :right])
}

fn when(at: Moment) -> Text { time.format(at).replace(".000Z", "Z") }
