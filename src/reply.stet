// What the server sends. A reply is a result code and its message, a line for each field, and then
// an empty line. The codes are EPP's (RFC 5730).

// Each is a key, a space and a value.
pub type Fields = List<Text>

pub fn list_field(key: Str, words: [Text]) -> Text {
  "{key} {if words.is_empty() { "none" } else { words.join(" ") }}"
}

// Why a request was refused.
pub table Refusal | code: Int | message: Str {
  unknown_command | 2000      | "unknown command"
  bad_arguments   | 2001      | "wrong arguments for this command"
  not_signed_in   | 2002      | "sign in first"
  signed_in       | 2002      | "already signed in"
  needs_address   | 2003      | "a host in this zone needs an address"
  backward        | 2004      | "the clock can't go back"
  too_far         | 2004      | "the clock can't go that far"
  bad_years       | 2004      | "not a number of years from 1 to 99"
  too_many        | 2004      | "more than 13 hosts or addresses"
  bad_amount      | 2004      | "not a whole number from -1000000000 to 1000000000"
  bad_contact_id  | 2005      | "not a contact id"
  bad_email       | 2005      | "not an e-mail address"
  bad_person      | 2005      | "not a contact's name"
  bad_date        | 2005      | "not a date"
  bad_name        | 2005      | "not a domain name"
  bad_setting     | 2005      | "not a setting that a name has"
  bad_host        | 2005      | "not a host name"
  bad_address     | 2005      | "not an IP address"
  bad_code        | 2005      | "a code is 8 to 64 ASCII characters"
  bad_notice_id   | 2005      | "not a notice's number"
  bad_entry       | 2005      | "not an entry's number"
  not_negotiated  | 2103      | "that needs a feature which wasn't agreed at sign-in"
  no_credit       | 2104      | "that costs more than your balance"
  already_yours   | 2106      | "you already sponsor the name"
  no_code         | 2106      | "the sponsor hasn't set a transfer code"
  bad_token       | 2200      | "wrong account or token"
  not_yours       | 2201      | "it belongs to another registrar"
  not_operator    | 2201      | "only the operator may move the clock"
  may_not_credit  | 2201      | "only the operator may give credit"
  not_gaining     | 2201      | "you haven't asked for this name"
  wrong_code      | 2202      | "wrong transfer code"
  exists          | 2302      | "it already exists"
  no_contact      | 2303      | "no such contact"
  no_name         | 2303      | "no such name"
  no_host         | 2303      | "no such host"
  no_parent       | 2303      | "the name that the host is under isn't registered"
  no_notice       | 2303      | "no such notice"
  no_account      | 2303      | "no such account"
  wrong_stage     | 2304      | "the name's status doesn't allow that"
  too_early       | 2304      | "it's too early for that"
  locked          | 2304      | "the name is locked"
  not_locked      | 2304      | "the name isn't locked"
  in_use          | 2305      | "a name still uses it"
  other_zone      | 2306      | "this registry doesn't serve that zone"
  term_too_long   | 2306      | "the name would be paid for too far ahead"
  wrong_expiry    | 2306      | "that isn't the name's expiry date"
  foreign_address | 2306      | "a host in another zone can't have addresses"
  over_quota      | 2308      | "you have reached your quota"
  registry_full   | 2308      | "the registry has no room for another name"
}

pub fn accepted(fields: [Text]) -> Text { format(1000, "ok", fields) }

pub fn refused(refusal: Refusal, fields: [Text] = []) -> Text {
  format(refusal.code, refusal.message, fields)
}

// The last reply on a connection, which the server then closes.
pub table Farewell | code: Int | message: Str {
  signed_out       | 1500      | "goodbye"
  too_long         | 2500      | "the line is too long"
  not_saved        | 2500      | "the change wasn't saved"
  unsure           | 2500      | "the change may or may not have been saved"
  try_later        | 2501      | "too many wrong tokens, try later"
  full             | 2502      | "too many connections"
}

pub fn farewell(reason: Farewell) -> Text { format(reason.code, reason.message, []) }

fn format(code: Int, message: Str, fields: [Text]) -> Text {
  var text = "{code} {message}\n"
  for field in fields { text.add("{field}\n") }

  text + "\n"
}
