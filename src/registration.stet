// One name's life: its sponsor, its dates and its stage. Other modules can't write these fields.
import server/store
import ./calendar { Day, Years }
import ./names { Registrar }
import ./policy { Policy }
import ./reply { Refusal }
import ./stages { Action, Stage }
import ./transfer_code { TransferCode }

pub type Registration {
  pub readonly sponsor: Registrar,
  pub readonly stage: Stage,
  pub readonly ends: Day,  // The first day after this stage.
  pub readonly created: Day,
  pub readonly expires: Day,  // The first day that isn't paid for.
  pub readonly is_locked: Bool = false,
  pub readonly transferable: Day,  // The first day on which another registrar may ask for it.
  pub readonly gaining: Registrar? = none,  // Who has asked for it.
  code: TransferCode? = none,
}

pub Registration is store.Row

pub fn Registration.new(
  sponsor: Registrar,
  years: Years,
  today: Day,
  policy: Policy,
) -> Registration {
  registration = Registration {
    sponsor,
    stage: :new,
    ends: today + policy.new_days,
    created: today,
    expires: calendar.add_years(today, years),
    transferable: today + policy.transfer_wait_days,
  }

  if policy.new_days == 0 { registration.staged_by_expiry(today, policy) } else { registration }
}

// ## What can be done

// Returns why the registrar can't take this action today, or none if it can.
pub fn Registration.refusal(
  self,
  action: Action,
  registrar: Registrar,
  today: Day,
  policy: Policy,
) -> Refusal? {
  match action.by {
    :sponsor => if registrar != @sponsor { return :not_yours }
    :other => if registrar == @sponsor { return :already_yours }
    :gaining => if @gaining != registrar { return :not_gaining }
  }

  if not stages.allows(@stage, action) { return :wrong_stage }
  if @is_locked and action.needs_unlocked { return :locked }
  if not @is_locked and action is :unlock { return :not_locked }
  if @code is none and action is :transfer { return :no_code }
  if @opens(action, policy) is some(day) and today < day { return :too_early }
  none
}

// Returns the first day on which the stage, or what the registrar can do, changes by itself.
pub fn Registration.next_change(self, registrar: Registrar, today: Day, policy: Policy) -> Day {
  var earliest = @ends
  for action in Action.all {
    if @refusal(action, registrar, today, policy) is some(:too_early)
        and @opens(action, policy) is some(day) {
      earliest = min(earliest, day)
    }
  }

  earliest
}

// For an action that has to wait for a date, returns that date.
fn Registration.opens(self, action: Action, policy: Policy) -> Day? {
  match action {
    :renew => @first_day_to_add(1, policy)
    :transfer => @transferable
    :update | :code | :delete | :restore | :lock | :unlock | :approve | :reject | :cancel => none
  }
}

// Before this day, adding the years would leave the name paid for too far ahead.
fn Registration.first_day_to_add(self, years: Years, policy: Policy) -> Day {
  calendar.add_years(@expires, years - policy.max_years)
}

// ## Orders

// An action with its arguments. A renewal gives the current expiry date, so that one which is sent
// twice is carried out once.
pub type Order =
  | renew(expires: Day, years: Years)
  | code(TransferCode?)
  | delete
  | restore
  | lock
  | unlock
  | transfer(TransferCode)
  | approve
  | reject
  | cancel

pub fn Order.action(self) -> Action {
  match self {
    :renew(_, _) => :renew
    :code(_) => :code
    :delete => :delete
    :restore => :restore
    :lock => :lock
    :unlock => :unlock
    :transfer(_) => :transfer
    :approve => :approve
    :reject => :reject
    :cancel => :cancel
  }
}

// Returns the registration after the order, or none if that makes the name available.
pub fn Registration.after(
  self,
  order: Order,
  registrar: Registrar,
  today: Day,
  policy: Policy,
) -> Registration? {
  if @refusal(order.action(), registrar, today, policy) is some(refusal) { fail refusal }
  match order {
    :renew(expires, years) => {
      if expires != @expires { fail Refusal.wrong_expiry }
      if today < @first_day_to_add(years, policy) { fail Refusal.term_too_long }
      if @stage is :new {
        @extended(years)
      } else {
        @extended(years).staged_by_expiry(today, policy)
      }
    }
    :code(code) => Registration { ..self, code }
    :delete => if @stage is :new {
      none
    } else {
      @entering(:recovery, today + policy.recovery_days)
    }
    :restore => {
      expires = if @expires > today { @expires } else { calendar.add_years(today, 1) }
      Registration { ..self, expires }.staged_by_expiry(today, policy)
    }
    :lock => Registration { ..self, is_locked: true }
    :unlock => Registration { ..self, is_locked: false }
    :transfer(code) => {
      if @code != code { fail Refusal.wrong_code }

      // The request uses up the code, so that a rejection is final.
      Registration {
        ..self,
        stage: :transfer,
        ends: today + policy.transfer_days,
        gaining: registrar,
        code: none,
      }
    }
    :approve => @transferred(today, policy)
    :reject | :cancel => @resumed(today, policy)
  }
}

// ## The clock

// Returns the registration as it will be on a later day if nobody acts, or none if the name will
// have been released.
pub fn Registration.on(self, day: Day, policy: Policy) -> Registration? {
  var current = copy self
  while current.ends <= day { current = try current.following(policy) }

  current
}

// Returns the registration as it will be on the day that its stage ends.
pub fn Registration.following(self, policy: Policy) -> Registration? {
  match @stage {
    :new | :active | :renewal | :grace => @resumed(@ends, policy)
    :transfer => @transferred(@ends, policy)
    :recovery => @entering(:release, @ends + policy.release_days)
    :release => none
  }
}

// ## Steps that orders and the clock share

// Carries on with the name's ordinary life, renewing it first if the policy says to.
fn Registration.resumed(self, today: Day, policy: Policy) -> Registration {
  renews = policy.auto_renew and today >= @expires + policy.grace_days
  if renews {
    @extended(1).staged_by_expiry(today, policy)
  } else {
    @staged_by_expiry(today, policy)
  }
}

// Hands the name over. That adds a year, unless the name would then be paid for too far ahead.
fn Registration.transferred(self, today: Day, policy: Policy) -> Registration {
  sponsor = @gaining else panic("a name in transfer has a gaining registrar")
  paid = if today >= @first_day_to_add(1, policy) { @extended(1) } else { copy self }
  Registration {
    ..paid.staged_by_expiry(today, policy),
    sponsor,
    transferable: today + policy.transfer_wait_days,
  }
}

fn Registration.extended(self, years: Years) -> Registration {
  Registration { ..self, expires: calendar.add_years(@expires, years) }
}

// Puts the name in the stage that its expiry date calls for. This skips any period of no days.
fn Registration.staged_by_expiry(self, today: Day, policy: Policy) -> Registration {
  if today < @expires - policy.renewal_days {
    @entering(:active, @expires - policy.renewal_days)
  } else if today < @expires {
    @entering(:renewal, @expires)
  } else if today < @expires + policy.grace_days {
    @entering(:grace, @expires + policy.grace_days)
  } else {
    @entering(:recovery, today + policy.recovery_days)
  }
}

fn Registration.entering(self, stage: Stage, ends: Day) -> Registration {
  Registration { ..self, stage, ends, gaining: none }
}
