// The names that things are known by. Each has one spelling, so two names are the same exactly when
// they're equal.

pub type Registrar = distinct Text where is_word(it, 64)
pub type Zone = Text where is_label(it)  // A top-level domain, such as test.
pub type ContactId = distinct Text where is_label(it)

// A label and a zone, such as shop.test.
pub type DomainName = distinct Text where it.count(".") == 1 and it.split('.').all(is_label)

pub fn DomainName.read(text: Str) -> DomainName? { DomainName.of(text.lower_ascii()) }

pub fn ContactId.read(text: Str) -> ContactId? { ContactId.of(text.lower_ascii()) }

// Whether the text can be one word of a request or a reply.
pub fn is_word(text: Str, max_size: Int) -> Bool {
  1 <= text.size <= max_size and text.bytes.all(c => c is '!'..='~')
}

// One part of a DNS name (RFC 1123), in lower case.
fn is_label(text: Str) -> Bool {
  1 <= text.size <= 63
    and text.bytes.all(c => c is 'a'..='z' | '0'..='9' | '-')
    and not text.starts_with("-")
    and not text.ends_with("-")
}
