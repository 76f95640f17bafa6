// Who a driver is. That depends on what it's asked for:
// - Their `id` is their account's, and says whose a route or a commute is.
// - A refusal goes by their `id` or their `mailbox`, so that a new account can't get round it.
// - A ride's `asked` goes by their `address`, so that it lists each member who saw the pickup.
// So dan@ and dan+2@ are one driver to a refusal, and two in `asked`.
import codec
import sha256
import unicode
import server/members { Members }

// The oldest builds saved only the `id` of a route's driver. upgrade.stet gives those an
// `address`, unless the driver has left.
pub data Identity { id: Text, mailbox: Text? = none, address: Text? = none }

// A member who has left has only an `id`.
pub fn of(members: Members, id: Str) -> Identity {
  member = members.get(id) else return Identity { id }
  Identity { id, mailbox: mailbox_of(member.name), address: member.name }
}

// ## For a refusal

// What a refusal of this driver adds to a ride's or a commute's `refused`.
pub fn Identity.refusal_keys(self) -> List<Text> {
  if @mailbox is some(mailbox) { [@id, mailbox] } else { [@id] }
}

pub fn Identity.is_refused_by(self, keys: [Text]) -> Bool {
  keys.has(@id) or (@mailbox is some(mailbox) and keys.has(mailbox))
}

// This is the same for all addresses whose mail reaches one mailbox, as far as they show. Most mail
// servers ignore case, and a tag as in dan+tag@. It's a hash, since it can outlast the account.
fn mailbox_of(address: Str) -> Text {
  (name, domain) = address.cut('@')
  untagged = "{name.cut('+').0}@{domain else panic("a member is named by an address")}"
  codec.hex(sha256.sha256(unicode.fold_simple(untagged)))
}

expect mailbox_of("Åsa+car+2@Example.com") == mailbox_of("åsa@example.com")
expect mailbox_of("dan@example.com") != mailbox_of("dan@example.org")

// ## For `asked`

pub fn Identity.is_listed_in(self, addresses: [Text]) -> Bool {
  address = @address else return false
  addresses.has(address) or addresses.any(other => is_same_address(other, address))
}

// Whether two addresses differ only in case, and can't be separate members.
pub fn is_same_address(a: Str, b: Str) -> Bool {
  unicode.equals_no_case(a, b) and account_name(a) == account_name(b)
}

// The library tells members apart in this way, and state.tests checks that it still does. If an
// address has a lookalike, such as the Kelvin sign, it ignores case only in the ASCII letters.
fn account_name(address: Str) -> Text {
  if address.char_list().any(passes_for_ascii) {
    address.lower_ascii()
  } else {
    normalized(address)
  }
}

fn passes_for_ascii(c: Char) -> Bool { c.utf8_size() > 1 and normalized("{c}").is_ascii() }
fn normalized(text: Str) -> Text { unicode.nfc(unicode.fold_simple(unicode.nfc(text))) }
