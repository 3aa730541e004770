// One name's life: its sponsor, its dates and its stage. Other modules can't write these fields.
part registration_proof

import server/store
import ./calendar { Day, Years }
import ./names { Registrar }
import ./policy { Policy }
import ./reply { Refusal }
import ./stages { Action, Stage }
import ./transfer_code { TransferCode }

pub type Registration {
  pub readonly sponsor: Registrar,
  pub readonly stage: Stage,
  pub readonly ends: Day,  // The first day after this stage.
  pub readonly created: Day,
  pub readonly expires: Day,  // The first day that isn't paid for.
  pub readonly is_locked: Bool = false,
  pub readonly transferable: Day,  // The first day on which another registrar may ask for it.
  pub readonly gaining: Registrar? = none,  // Who has asked for it.
  code: TransferCode? = none,
  // What has been paid in this stage and comes back if it's undone, which is the CREATE and the
  // RENEWs of a new name, or a pending TRANSFER.
  pub readonly refundable: Size = 0,
}
  // A name is in transfer exactly when some other registrar has asked for it.
  claim (@stage is :transfer) == (@gaining is not none)
  claim @gaining != @sponsor

pub Registration is store.Row

pub fn Registration.new(
  sponsor: Registrar,
  years: Years,
  today: Day,
  policy: Policy,
) -> Registration {
  claim calendar.is_within(years, result.expires, today)
  claim result.code is none and not result.is_locked and in_good_standing(result.stage)

  registration = Registration {
    sponsor,
    stage: :new,
    ends: today + policy.new_days,
    created: today,
    expires: calendar.add_years(today, years),
    transferable: today + policy.transfer_wait_days,
    refundable: policy.price_to_create(years),
  }

  if policy.new_days == 0 { registration.staged_by_expiry(today, policy) } else { registration }
}

// The registrar that has asked for the name, which has to be in transfer.
pub fn Registration.asker(self) -> Registrar {
  @gaining else panic("a name in transfer has a gaining registrar")
}

// ## What can be done

// Returns why the registrar can't take this action today, or none if it can.
pub fn Registration.refusal(
  self,
  action: Action,
  registrar: Registrar,
  today: Day,
  policy: Policy,
) -> Refusal? {
  claim if action is not :renew { (result is none) == @is_documented(action, registrar, today) }
  claim if action is :renew {
    (result is none)
      == (@is_documented(action, registrar, today)
        and (@stage is :renewal
          or calendar.is_within(policy.max_years, calendar.add_years(@expires, 1), today)))
  }

  match action.by {
    :sponsor => if registrar != @sponsor { return :not_yours }
    :other => if registrar == @sponsor { return :already_yours }
    :gaining => if @gaining != registrar { return :not_gaining }
  }

  if not stages.allows(@stage, action) { return :wrong_stage }
  if @is_locked and action.needs_unlocked { return :locked }
  if not @is_locked and action is :unlock { return :not_locked }
  if @code is none and action is :transfer { return :no_code }
  if @opens(action, policy) is some(day) and today < day { return :too_early }
  none
}

// README.md's table of a name's life, with its rules on locks and transfers. This doesn't read
// stages.stet, or a slip there would change both.
spec fn Registration.is_documented(self, action: Action, registrar: Registrar, today: Day) -> Bool {
  is_mine = registrar == @sponsor
  is_live = @stage is :new | :active | :renewal | :grace
  match action {
    :renew => is_mine and is_live
    :update | :code | :delete | :lock => is_mine and is_live and not @is_locked
    :unlock => is_mine and is_live and @is_locked
    :restore => is_mine and @stage is :recovery
    :approve | :reject => is_mine and @stage is :transfer
    :cancel => @gaining == registrar
    :transfer => not is_mine
      and @stage is :active | :renewal | :grace
      and not @is_locked
      and @code is not none
      and today >= @transferable
  }
}

// Returns the first day on which the stage, or what the registrar can do, changes by itself.
pub fn Registration.next_change(self, registrar: Registrar, today: Day, policy: Policy) -> Day {
  claim result <= @ends

  // Until that day, the same actions are on offer.
  claim every day: Day {
    every action: Action {
      if today <= day < result {
        @refusal(action, registrar, day, policy) == @refusal(action, registrar, today, policy)
      }
    }
  }

  // It isn't a false alarm.
  claim result == @ends
    or (result > today and any action: Action {
      @refusal(action, registrar, today, policy) is not none
        and @refusal(action, registrar, result, policy) is none
    })

  var earliest = @ends
  for action in Action.all {
    if @refusal(action, registrar, today, policy) is some(:too_early)
        and @opens(action, policy) is some(day) {
      earliest = min(earliest, day)
    }
  }

  earliest
}

// For an action that has to wait for a date, returns that date.
fn Registration.opens(self, action: Action, policy: Policy) -> Day? {
  match action {
    // A name in renewal can always have one more year, though that may pass `max_years`.
    :renew => if @stage is :renewal { none } else { @first_day_to_add(1, policy) }
    :transfer => @transferable
    :update | :code | :delete | :restore | :lock | :unlock | :approve | :reject | :cancel => none
  }
}

// Before this day, adding the years would leave the name paid for too far ahead.
fn Registration.first_day_to_add(self, years: Years, policy: Policy) -> Day {
  calendar.first_day_within(policy.max_years, calendar.add_years(@expires, years))
}

// ## The transfer code

// Returns a copy to word a reply from, which says whether there's a code but not which.
pub fn Registration.redacted(self) -> Registration {
  Registration { ..self, code: if @code is none { none } else { TransferCode { hash: [0; 32] } } }
}

// Whether both have a code, and are the same in all else.
pub spec fn Registration.differs_only_in_code(self, other: Registration) -> Bool {
  @code is not none
    and other.code is not none
    and Registration { ..self, code: other.code } == other
}

pub spec fn Registration.has_code(self, code: TransferCode) -> Bool { @code == code }

// ## Orders

// An action with its arguments. A renewal gives the current expiry date, so that one which is sent
// twice is carried out once.
pub type Order =
  | renew(expires: Day, years: Years)
  | code(TransferCode?)
  | delete
  | restore
  | lock
  | unlock
  | transfer(TransferCode)
  | approve
  | reject
  | cancel

pub fn Order.action(self) -> Action {
  match self {
    :renew(_, _) => :renew
    :code(_) => :code
    :delete => :delete
    :restore => :restore
    :lock => :lock
    :unlock => :unlock
    :transfer(_) => :transfer
    :approve => :approve
    :reject => :reject
    :cancel => :cancel
  }
}

// What the order costs the registrar that gives it today.
pub fn Registration.price(self, order: Order, today: Day, policy: Policy) -> Size {
  match order {
    :renew(_, years) => years * policy.renew_price
    :restore => policy.restore_price + if @expires > today { 0 } else { policy.renew_price }
    :transfer(_) => policy.transfer_price
    :code(_) | :delete | :lock | :unlock | :approve | :reject | :cancel => 0
  }
}

// Returns the registration after the order, or none if that makes the name available.
pub fn Registration.after(
  self,
  order: Order,
  registrar: Registrar,
  today: Day,
  policy: Policy,
) -> Registration? {
  // An order goes through exactly when its action is on offer and its arguments are right.
  claim succeeds
    == (@refusal(order.action(), registrar, today, policy) is none and match order {
      :renew(expires, years) =>
        expires == @expires and (years == 1 or today >= @first_day_to_add(years, policy))
      :transfer(code) => @code == code
      else => true
    })

  claim if @refusal(order.action(), registrar, today, policy) is none {
    succeeds or fails :wrong_expiry | :term_too_long | :wrong_code
  }

  // **Strangers.** Another registrar can only ask for the name, with its code, or take that back.
  claim if succeeds and registrar != @sponsor {
    result is some(next) and next.sponsor == @sponsor and next.expires >= @expires and match order {
      :transfer(code) => @code == code and not @is_locked and next.gaining == registrar
      :cancel => @gaining == registrar and next.gaining is none
      else => false
    }
  }

  // **One sponsor.** A name passes to the registrar that asked for it when that's approved, and no
  // other order moves it.
  claim if succeeds and result is some(next) {
    if order is :approve { @gaining == next.sponsor } else { next.sponsor == @sponsor }
  }

  claim if succeeds and result is some(next) and next.gaining is not none { order is :transfer(_) }

  // Only CODE sets a code, and asking for the name uses it up, so its old sponsor can't reuse it.
  claim if succeeds and result is some(next) {
    match order {
      :code(code) => next.code == code
      :transfer(_) => next.code is none
      else => next.code == @code
    }
  }

  // Only LOCK and UNLOCK change the lock.
  claim if succeeds and result is some(next) {
    next.is_locked == (order is :lock or (@is_locked and order is not :unlock))
  }

  // Only DELETE costs a registrar its name before the grace period is over.
  claim if succeeds and order is not :delete and today < @expires + policy.grace_days {
    result is some(next) and in_good_standing(next.stage)
  }

  // Whichever order sends a name to recovery, it gets the whole period.
  claim if succeeds and result is some(next) and next.stage is :recovery {
    next.ends == today + policy.recovery_days
  }

  claim if succeeds and today < @ends and result is some(next) { today < next.ends }

  // **Terms.** Only a year's renewal of a name in renewal takes it more than `max_years` ahead.
  claim if succeeds
      and result is some(next)
      and (order is :renew(_, _) or next.expires != @expires) {
    calendar.is_within(policy.max_years, next.expires, today)
      or (@stage is :renewal
        and order is :renew(_, 1)
        and next.expires == calendar.add_years(@expires, 1))
  }

  claim if succeeds and order is :renew(_, years) and result is some(next) {
    next.expires == calendar.add_years(@expires, years)
  }

  // The extra year can't be repeated to go further, since a renewal ends the stage.
  claim if succeeds and order is :renew(_, _) and today < @expires and result is some(next) {
    next.stage is not :renewal
  }

  // What's paid while a name is new or in transfer is refundable, until that stage ends.
  claim if succeeds and result is some(next) {
    match order {
      :renew(_, years) if @stage is :new =>
        next.stage is :new and next.refundable == @refundable + years * policy.renew_price
      :transfer(_) => next.stage is :transfer and next.refundable == policy.transfer_price
      :code(_) | :lock | :unlock => next.stage == @stage and next.refundable == @refundable
      else => next.stage is not :new | :transfer
    }
  }

  // A transfer that's called off only gains a year by `auto_renew`.
  claim if succeeds and order is :reject | :cancel and result is some(next) {
    (next.expires != @expires) == @is_due_to_renew(today, policy)
  }

  // Only deleting a new name skips the recovery period, and no order takes away what's paid for.
  claim if succeeds {
    match result {
      none => order is :delete and @stage is :new
      some(next) => next.expires >= @expires and next.stage is not :release
    }
  }

  if @refusal(order.action(), registrar, today, policy) is some(refusal) { fail refusal }
  match order {
    :renew(expires, years) => {
      if expires != @expires { fail Refusal.wrong_expiry }

      // `refusal` has already allowed a single year.
      if years > 1 and today < @first_day_to_add(years, policy) { fail Refusal.term_too_long }
      if @stage is :new {
        Registration { ..@extended(years), refundable: @refundable + @price(order, today, policy) }
      } else {
        @extended(years).staged_by_expiry(today, policy)
      }
    }
    :code(code) => Registration { ..self, code }
    :delete => if @stage is :new {
      none
    } else {
      @entering(:recovery, today + policy.recovery_days)
    }
    :restore => {
      expires = if @expires > today { @expires } else { calendar.add_years(today, 1) }
      Registration { ..self, expires }.staged_by_expiry(today, policy)
    }
    :lock => Registration { ..self, is_locked: true }
    :unlock => Registration { ..self, is_locked: false }
    :transfer(code) => {
      if @code != code { fail Refusal.wrong_code }

      // The request uses up the code, so that a rejection is final.
      Registration {
        ..self,
        stage: :transfer,
        ends: today + policy.transfer_days,
        gaining: registrar,
        code: none,
        refundable: @price(order, today, policy),
      }
    }
    :approve => @transferred(today, policy)
    :reject | :cancel => @resumed(today, policy)
  }
}

// ## The clock

// The clock's one step, which the rest of this section repeats. Returns the registration as it will
// be on the day that its stage ends, or none if the name is released then.
pub fn Registration.following(self, policy: Policy) -> Registration? {
  claim if result is some(next) { next.ends > @ends }

  // The clock never takes a name more than `max_years` ahead.
  claim if result is some(next) and next.expires != @expires {
    calendar.is_within(policy.max_years, next.expires, @ends)
  }

  match @stage {
    :new | :active | :renewal | :grace => @resumed(@ends, policy)
    :transfer => @transferred(@ends, policy)
    :recovery => @entering(:release, @ends + policy.release_days)
    :release => none
  }
}

// What one jump of the clock does to a name.
pub spec fn jump(start: Registration, last: Int, policy: Policy) -> Registration? {
  decreases last + 1 - start.ends

  if last < start.ends { start } else { jump(try start.following(policy), last, policy) }
}

// Returns the registration as it will be on a later day if nobody acts, or none if the name will
// have been released.
pub fn Registration.on(self, day: Day, policy: Policy) -> Registration? {
  claim result == jump(self, day, policy)

  // No stage outlasts its end.
  claim if result is some(later) { day < later.ends }

  // The clock hands a name over only to the registrar that has asked for it.
  claim if result is some(later) { later.sponsor == @sponsor or @gaining == later.sponsor }

  // It never makes anything refundable, or lets a refund outlast its stage.
  claim if result is some(later) { later == self or later.refundable == 0 }

  // It never sets a code or lifts a lock.
  claim if result is some(later) { later.code == @code and later.is_locked == @is_locked }

  // **Lapsing.** A name stays in good standing until its grace period is over, and then can be
  // restored for the whole recovery period.
  claim if in_good_standing(@stage) and day < @expires + policy.grace_days {
    result is some(later) and in_good_standing(later.stage)
  }

  claim if in_good_standing(@stage) and day < @expires + policy.grace_days + policy.recovery_days {
    result is some(later) and later.stage is not :release
  }

  var current = copy self
  while current.ends <= day {
    invariant jump(current, day, policy) == jump(self, day, policy)
    invariant current.gaining is none or current.gaining == @gaining
    invariant current.expires >= @expires
    invariant current.code == @code and current.is_locked == @is_locked
    invariant if in_good_standing(@stage) {
      lapses = @expires + policy.grace_days
      match current.stage {
        :recovery => day >= lapses and current.ends >= lapses + policy.recovery_days
        :release => day >= lapses + policy.recovery_days
        else => true
      }
    }

    current = try current.following(policy)
  }

  current
}

spec fn in_good_standing(stage: Stage) -> Bool { stage is not :recovery | :release }

// Returns the day on which the name will become available if nobody acts, or none if that isn't by
// the last.
pub fn Registration.release_day(self, last: Day, policy: Policy) -> Day? {
  claim if result is some(released) { released <= last }
  claim every day: Day {
    if day <= last {
      (jump(self, day, policy) is none) == (result is some(released) and released <= day)
    }
  }

  var current = copy self
  while current.ends <= last {
    invariant every day: Day {
      (jump(current, day, policy) is none) == (jump(self, day, policy) is none)
    }

    current = current.following(policy) else return current.ends
  }

  none
}

// Returns the days, up to the last, on which `auto_renew` will add a year if nobody acts.
pub fn Registration.auto_renewals(self, last: Day, policy: Policy) -> List<Day> {
  claim result.strictly_sorted((a, b) => a < b)
  claim every day: Day {
    result.has(day) == (day <= last and renews_on(self, day, policy))
  }

  var current = copy self, days = List<Day>()
  while current.ends <= last {
    invariant days.strictly_sorted((a, b) => a < b)
      and every day in days { day < current.ends and day <= last }
    invariant every day: Day {
      renews_on(self, day, policy) == (days.has(day) or renews_on(current, day, policy))
    }

    if current.stage is :new | :active | :renewal | :grace
        and current.is_due_to_renew(current.ends, policy) {
      days.push(current.ends)
    }

    current = current.following(policy) else break
  }

  days
}

// Whether the clock moves the name's expiry date on that day, other than by a transfer.
pub spec fn renews_on(start: Registration, day: Int, policy: Policy) -> Bool {
  decreases day + 1 - start.ends

  if day < start.ends { return false }
  next = start.following(policy) else return false
  if day > start.ends { return renews_on(next, day, policy) }
  start.stage is not :transfer and next.expires != start.expires
}

// ## Steps that orders and the clock share

// Carries on with the name's ordinary life, renewing it first if the policy says to.
fn Registration.resumed(self, today: Day, policy: Policy) -> Registration {
  if @is_due_to_renew(today, policy) {
    @extended(1).staged_by_expiry(today, policy)
  } else {
    @staged_by_expiry(today, policy)
  }
}

// Whether `auto_renew` adds a year to a name that carries on with its ordinary life today.
pub fn Registration.is_due_to_renew(self, today: Day, policy: Policy) -> Bool {
  policy.auto_renew and today >= @expires + policy.grace_days
}

// Hands the name over. That adds a year, unless the name would then be paid for too far ahead.
fn Registration.transferred(self, today: Day, policy: Policy) -> Registration {
  claim result.expires == @expires or calendar.is_within(policy.max_years, result.expires, today)

  paid = if today >= @first_day_to_add(1, policy) { @extended(1) } else { copy self }
  Registration {
    ..paid.staged_by_expiry(today, policy),
    sponsor: @asker(),
    transferable: today + policy.transfer_wait_days,
  }
}

fn Registration.extended(self, years: Years) -> Registration {
  Registration { ..self, expires: calendar.add_years(@expires, years) }
}

// Puts the name in the stage that its expiry date calls for. This skips any period of no days.
fn Registration.staged_by_expiry(self, today: Day, policy: Policy) -> Registration {
  if today < @expires - policy.renewal_days {
    @entering(:active, @expires - policy.renewal_days)
  } else if today < @expires {
    @entering(:renewal, @expires)
  } else if today < @expires + policy.grace_days {
    @entering(:grace, @expires + policy.grace_days)
  } else {
    @entering(:recovery, today + policy.recovery_days)
  }
}

fn Registration.entering(self, stage: Stage, ends: Day) -> Registration {
  proved require stage is not :transfer

  Registration { ..self, stage, ends, gaining: none, refundable: 0 }
}
