// Who a member is, for the rules that a new account mustn't get round.
import codec
import sha256
import unicode
import server/members { Members }

// Returns a key that's the same for every account whose mail reaches one mailbox, as far as the
// address shows, or none if the member has left. It's a hash, since it can outlast the account.
pub fn of(members: Members, id: Str) -> Text? { key((try members.get(id)).name) }

// Most mail servers ignore case, and a tag as in dan+tag@example.com.
fn key(address: Str) -> Text {
  (name, domain) = address.cut('@')
  untagged = "{name.cut('+').0}@{domain else panic("a member is named by an address")}"
  codec.hex(sha256.sha256(unicode.fold_simple(untagged)))
}

expect key("Åsa+car+2@Example.com") == key("åsa@example.com")
expect key("dan@example.com") != key("dan@example.org")

// Whether two addresses differ only in case, and can't be separate members.
pub fn is_same_address(a: Str, b: Str) -> Bool {
  unicode.equals_no_case(a, b) and member_key(a) == member_key(b)
}

// The library tells members apart in this way, and state.tests checks that it still does. If an
// address has a lookalike, such as the Kelvin sign, it ignores case only in the ASCII letters.
fn member_key(address: Str) -> Text {
  if address.char_list().any(passes_for_ascii) {
    address.lower_ascii()
  } else {
    normalized(address)
  }
}

fn passes_for_ascii(c: Char) -> Bool { c.utf8_size() > 1 and normalized("{c}").is_ascii() }
fn normalized(text: Str) -> Text { unicode.nfc(unicode.fold_simple(unicode.nfc(text))) }
