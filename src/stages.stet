// The stages of a name's life, and what can be done in each.

pub type Stage =
  | new  // It has just been created, and deleting it makes it available at once.
  | active
  | renewal   // It expires soon.
  | grace     // It has expired, but can still be renewed.
  | transfer  // Another registrar has asked for it, and the sponsor hasn't answered.
  | recovery  // It has been deleted or has lapsed, but can still be restored.
  | release   // Nothing can save it, and it's about to become available.

// Something that a registrar does to a registered name. Its command is its name in capitals.
// A lock prevents the ones that need the name unlocked, and never stands in the way of keeping a
// name.
pub table Action | by: Party | needs_unlocked: Bool {
  renew          | :sponsor  | false
  update         | :sponsor  | true
  code           | :sponsor  | true
  delete         | :sponsor  | true
  restore        | :sponsor  | false
  lock           | :sponsor  | true
  unlock         | :sponsor  | false
  transfer       | :other    | true
  approve        | :sponsor  | false
  reject         | :sponsor  | false
  cancel         | :gaining  | false
}

// Who may take an action: the name's sponsor, any other registrar, or the one that has asked for
// it.
pub type Party = sponsor | other | gaining

pub fn Action.verb(self) -> Text { @name.upper_ascii() }

pub table allows(stage: Stage, action: Action) -> Bool {
  :new or :active or :renewal or :grace | :renew or :update or :code or :delete => true
  :new or :active or :renewal or :grace | :lock or :unlock                      => true
  :active or :renewal or :grace         | :transfer                             => true
  :transfer                             | :approve or :reject or :cancel        => true
  :recovery                             | :restore                              => true
  _                                     | _                                     => false
}
