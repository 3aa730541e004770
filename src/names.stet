// The names that things are known by. Each has one spelling, so two names are the same exactly when
// they're equal.

pub type Registrar = distinct Text where is_word(it, 64)
pub type Zone = Text where is_label(it)  // A top-level domain, such as test.
pub type ContactId = distinct Text where is_label(it)

// A label and a zone, such as shop.test.
pub type DomainName = distinct Text where it.count(".") == 1 and it.split('.').all(is_label)

// Two or more labels, such as ns1.shop.test.
pub type HostName = distinct Text where is_host_name(it)

// The account that may move the clock and give credit.
pub const operator: Registrar = "operator"

pub fn DomainName.read(text: Str) -> DomainName? { DomainName.of(text.lower_ascii()) }

pub fn HostName.read(text: Str) -> HostName? { HostName.of(text.lower_ascii()) }

pub fn ContactId.read(text: Str) -> ContactId? { ContactId.of(text.lower_ascii()) }

// The domain name that the host is under, which is its last two labels.
pub fn HostName.parent(self) -> DomainName {
  DomainName.of(Text(self).split('.').list().last_items(2).join("."))
    else panic("a host name has two labels")
}

// Whether the text can be one word of a request or a reply.
pub fn is_word(text: Str, max_size: Int) -> Bool {
  1 <= text.size <= max_size and text.bytes.all(c => c is '!'..='~')
}

// The last label can't be a number, or an IPv4 address would pass.
fn is_host_name(text: Str) -> Bool {
  text.size <= 253
    and text.split('.').all(is_label)
    and text.cut_last('.').1 is some(last)
    and not last.bytes.all(c => c.is_digit())
}

// One part of a DNS name (RFC 1123), in lower case.
fn is_label(text: Str) -> Bool {
  1 <= text.size <= 63
    and text.bytes.all(c => c is 'a'..='z' | '0'..='9' | '-')
    and not text.starts_with("-")
    and not text.ends_with("-")
}
