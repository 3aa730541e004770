// One name's life: its sponsor, its dates and its stage. Other modules can't write these fields.
import server/store
import ./calendar { Day, Years }
import ./names { Registrar }
import ./policy { Policy }

pub type Stage =
  | new  // It has just been created.
  | active
  | renewal   // It expires soon.
  | grace     // It has expired, but can still be renewed.
  | recovery  // It has been deleted or has lapsed, but can still be restored.
  | release   // Nothing can save it, and it's about to become available.

pub type Registration {
  pub readonly sponsor: Registrar,
  pub readonly stage: Stage,
  pub readonly ends: Day,  // The first day after this stage.
  pub readonly created: Day,
  pub readonly expires: Day,  // The first day that isn't paid for.
}

pub Registration is store.Row

pub fn Registration.new(
  sponsor: Registrar,
  years: Years,
  today: Day,
  policy: Policy,
) -> Registration {
  registration = Registration {
    sponsor,
    stage: :new,
    ends: today + policy.new_days,
    created: today,
    expires: calendar.add_years(today, years),
  }

  if policy.new_days == 0 { registration.staged_by_expiry(today, policy) } else { registration }
}

// ## The clock

// Returns the registration as it will be on a later day if nobody acts, or none if the name will
// have been released.
pub fn Registration.on(self, day: Day, policy: Policy) -> Registration? {
  var current = copy self
  while current.ends <= day { current = try current.following(policy) }

  current
}

// Returns the registration as it will be on the day that its stage ends.
pub fn Registration.following(self, policy: Policy) -> Registration? {
  match @stage {
    :new | :active | :renewal | :grace =>
      @renewed_if_automatic(@ends, policy).staged_by_expiry(@ends, policy)
    :recovery => @entering(:release, @ends + policy.release_days)
    :release => none
  }
}

fn Registration.renewed_if_automatic(self, today: Day, policy: Policy) -> Registration {
  is_due = policy.auto_renew and today >= @expires + policy.grace_days
  Registration { ..self, expires: if is_due { calendar.add_years(@expires, 1) } else { @expires } }
}

// Puts the name in the stage that its expiry date calls for. This skips any period of no days.
fn Registration.staged_by_expiry(self, today: Day, policy: Policy) -> Registration {
  if today < @expires - policy.renewal_days {
    @entering(:active, @expires - policy.renewal_days)
  } else if today < @expires {
    @entering(:renewal, @expires)
  } else if today < @expires + policy.grace_days {
    @entering(:grace, @expires + policy.grace_days)
  } else {
    @entering(:recovery, today + policy.recovery_days)
  }
}

fn Registration.entering(self, stage: Stage, ends: Day) -> Registration {
  Registration { ..self, stage, ends }
}
