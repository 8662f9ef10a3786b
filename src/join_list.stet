// Who may join. The setting MAY_JOIN lists addresses and whole domains, separated by commas, as in
// "agency.example, maya@example.com". If it's empty or isn't set, anyone may.
import settings
import server/account as logins

// The items are in lower case.
pub type JoinList = anyone | only(List<Text>)

// A mistyped list stops the server, so that it doesn't turn people away unnoticed.
pub fn from_settings() -> JoinList {
  items = settings.list("MAY_JOIN") else return :anyone
  if items.is_empty() or not items.all(is_address_or_domain) {
    fail settings.invalid("MAY_JOIN", "list addresses and domains, as in a.example,ann@b.example")
  }

  :only(items.map(it => it.lower_ascii()))
}

fn is_address_or_domain(item: Str) -> Bool {
  logins.is_email(item) or logins.is_email("someone@{item}")
}

// A domain doesn't cover those under it, whose mail someone else may run.
pub fn JoinList.allows(self, email: Str) -> Bool {
  :only(items) = self else return true
  address = email.lower_ascii()
  items.any(item => item == address or address.ends_with("@{item}"))
}
