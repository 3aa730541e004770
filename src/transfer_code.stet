// The secret that a sponsor gives to another registrar, so that it can ask for a name. As RFC 9154
// advises, only its hash is kept, and no reply shows it.
import sha256
import ./names

pub data TransferCode { hash: [u8; 32] }

pub fn TransferCode.read(text: Str) -> TransferCode? {
  if text.size < 8 or not names.is_word(text, 64) { return none }
  TransferCode { hash: sha256.sha256(text) }
}
