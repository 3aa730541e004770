// The stages of a name's life, and what can be done in each.

pub type Stage =
  | new  // It has just been created, and deleting it makes it available at once.
  | active
  | renewal   // It expires soon.
  | grace     // It has expired, but can still be renewed.
  | recovery  // It has been deleted or has lapsed, but can still be restored.
  | release   // Nothing can save it, and it's about to become available.

// Something that a registrar does to a registered name. Its command is its name in capitals.
pub type Action = renew | update | delete | restore | lock | unlock

pub fn Action.verb(self) -> Text { @name.upper_ascii() }

pub table allows(stage: Stage, action: Action) -> Bool {
  :new or :active or :renewal or :grace | :renew or :update or :delete or :lock or :unlock => true
  :recovery                             | :restore => true
  _                                     | _        => false
}

// A lock guards against losing the name, so it never stands in the way of keeping it.
pub table lock_prevents(action: Action) -> Bool {
  :update or :delete or :lock   => true
  :renew or :restore or :unlock => false
}
