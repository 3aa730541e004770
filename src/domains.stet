// The commands on domain names. registration.stet decides what each stage allows.
import ./accounting
import ./calendar { Years }
import ./contacts
import ./ledger
import ./names { ContactId, DomainName, HostName, Registrar }
import ./notices
import ./policy { Policy }
import ./registration { Order, Registration }
import ./release
import ./reply { Refusal }
import ./state { Links, Notice, Servers, State, max_names }

// A change to one of the things that a name refers to.
pub type Setting = registrant(ContactId) | admin(ContactId?) | tech(ContactId?) | servers(Servers)

pub fn create(
  edit state: State,
  policy: Policy,
  registrar: Registrar,
  name: DomainName,
  years: Years,
  registrant: ContactId,
  settings: [Setting],
) {
  // A new name is never paid for more than `max_years` ahead.
  claim if succeeds {
    state.registrations.row(name) is some(created)
      and calendar.is_within(policy.max_years, created.expires, state.today)
  }

  // Only an available name is created, and it's only refused for its arguments, or for lack of room
  // or credit.
  claim if (old state).registrations.row(name) is none and policy.serves(name) {
    succeeds
      or fails :term_too_long | :no_contact | :not_yours | :no_host | :over_quota | :registry_full
        | :no_credit
  } else {
    fails
  }

  // It goes to its creator, and no other name changes.
  claim if succeeds {
    state.registrations.row(name)?.sponsor == registrar
      and state.registrations.differs_only_at((old state).registrations, name)
      and state.links.differs_only_at((old state).links, name)
  }

  // Its creator pays for each year, and nobody else pays anything.
  claim every payer: Registrar {
    if succeeds {
      amount = if payer == registrar { -years * policy.create_price } else { 0 }
      ledger.has_recorded(old state, state, policy, payer, amount)
    }
  }

  if state.registrations.has(name) { fail Refusal.exists }
  if not policy.serves(name) { fail Refusal.other_zone }
  if years > policy.max_years { fail Refusal.term_too_long }
  check_quota(state, policy, registrar)
  if state.registrations.size() >= max_names { fail Refusal.registry_full }
  links = Links { registrant: own_contact(state, registrar, registrant) }
  state.links.insert(name, changed(state, registrar, links, settings))
  state.registrations.insert(name, Registration(registrar, years, state.today, policy))
  ledger.charge(edit state, policy, registrar, :create, name, policy.price_to_create(years))
}

pub fn update(
  edit state: State,
  policy: Policy,
  registrar: Registrar,
  name: DomainName,
  settings: [Setting],
) {
  registration = state.registrations.get(name) else fail Refusal.no_name
  if registration.refusal(:update, registrar, state.today, policy) is some(refusal) { fail refusal }
  state.links.put(name, changed(state, registrar, state.links_of(name), settings))
}

pub fn carry_out(
  edit state: State,
  policy: Policy,
  registrar: Registrar,
  name: DomainName,
  order: Order,
) {
  // The name ends up as the order leaves it, and no other name changes.
  claim if succeeds {
    (old state).registrations.row(name) is some(was)
      and was.after(order, registrar, state.today, policy) returns replacement
      and state.registrations.row(name) == replacement
      and (replacement is none or identical(state.links, (old state).links))
  }

  // Only a year's renewal of a name in renewal takes it past `max_years`.
  claim if succeeds
      and (old state).registrations.row(name) is some(was)
      and state.registrations.row(name) is some(now)
      and now.expires != was.expires {
    calendar.is_within(policy.max_years, now.expires, state.today)
      or (was.stage is :renewal and order is :renew(_, 1))
  }

  claim every other: DomainName {
    other == name
      or (state.registrations.row(other) == (old state).registrations.row(other)
        and identical(state.links.row(other), (old state).links.row(other)))
  }

  // **Clearing.** If the name goes, so does each host under it that no name uses now. No other host
  // changes.
  claim every host: HostName {
    if succeeds
        and state.registrations.row(name) is none
        and host.parent() returns _
        and host.parent() == name
        and every user: DomainName { not state.uses_host(user, host) } {
      state.hosts.row(host) is none
    } else {
      identical(state.hosts.row(host), (old state).hosts.row(host))
    }
  }

  claim if succeeds and (old state).is_valid() { state.is_valid() }
  claim if succeeds { release.clears_only_what_is_left(old state, state) }

  // The order's part of what desk.apply claims about money.
  claim if accounting.can_pay(old state, policy, registrar, :order(name, order)) {
    never fails :no_credit
  } else {
    fails
  }

  claim if succeeds {
    accounting.moves_balances(old state, state, policy, registrar, :order(name, order))
  }

  claim every payer: Registrar {
    if succeeds {
      accounting.keeps_deposit(
        old state,
        state,
        policy,
        registrar,
        :order(name, order),
        name,
        payer,
      )
    }
  }

  registration = state.registrations.get(name) else fail Refusal.no_name
  today = state.today
  replacement = registration.after(order, registrar, today, policy)
  if order is :transfer(_) { check_quota(state, policy, registrar) }
  bill(edit state, policy, registrar, name, registration, order)
  notice: Notice? = match (order, replacement) {
    (:transfer(_), some(pending)) => notices.about(name, pending, :requested, today)
    (:approve, _) => notices.about(name, registration, :approved, today)
    (:reject, _) => notices.about(name, registration, :rejected, today)
    (:cancel, _) => notices.about(name, registration, :canceled, today)
    else => none
  }

  if notice is some(news) { notices.post(edit state, policy, news) }
  if replacement is some(next) {
    state.registrations.put(name, next)
  } else {
    release.carry_out(edit state, Map.of_pairs([(name, today)]))
  }
}

// Moves the money for an order that nothing else refuses. `registration` is as it was before that.
fn bill(
  edit state: State,
  policy: Policy,
  registrar: Registrar,
  name: DomainName,
  registration: Registration,
  order: Order,
) {
  price = registration.price(order, state.today, policy)
  match order {
    :renew(_, _) => ledger.charge(edit state, policy, registrar, :renew, name, price)
    :restore => ledger.charge(edit state, policy, registrar, :restore, name, price)
    :transfer(_) => ledger.charge(edit state, policy, registrar, :transfer, name, price)
    :delete => if registration.stage is :new {
      ledger.record(edit state, policy, registrar, :refund, name, registration.refundable)
    }
    :reject | :cancel => {
      asker = registration.asker()
      ledger.record(edit state, policy, asker, :refund, name, registration.refundable)
      if registration.is_due_to_renew(state.today, policy) {
        ledger.record(
          edit state,
          policy,
          registration.sponsor,
          :auto_renew,
          name,
          -policy.renew_price,
        )
      }
    }
    :code(_) | :lock | :unlock | :approve => {}
  }
}

// A name that the registrar has asked for counts already, so a transfer never fails for lack of
// room.
fn check_quota(state: State, policy: Policy, registrar: Registrar) {
  if state.registrations.count_by(it => it.registrar, registrar) >= policy.quota {
    fail Refusal.over_quota
  }
}

fn changed(state: State, registrar: Registrar, take links: Links, settings: [Setting]) -> Links {
  claim if succeeds and state.has_targets_of(old links) { state.has_targets_of(result) }
  claim if succeeds { adds_only_own(state, registrar, old links, result) }
  claim succeeds or fails :no_contact | :not_yours | :no_host

  for setting in settings {
    invariant if state.has_targets_of(old links) { state.has_targets_of(links) }
    invariant adds_only_own(state, registrar, old links, links)

    match setting {
      :registrant(id) => links.registrant = own_contact(state, registrar, id)
      :admin(some(id)) => links.admin = own_contact(state, registrar, id)
      :admin(none) => links.admin = none
      :tech(some(id)) => links.tech = own_contact(state, registrar, id)
      :tech(none) => links.tech = none
      :servers(servers) => {
        if not servers.all(host => state.hosts.has(host)) { fail Refusal.no_host }
        links.servers = servers
      }
    }
  }

  links
}

spec fn adds_only_own(state: State, registrar: Registrar, was: Links, now: Links) -> Bool {
  (now.registrant == was.registrant or is_own(state, registrar, now.registrant))
    and (now.admin == was.admin or is_own(state, registrar, now.admin))
    and (now.tech == was.tech or is_own(state, registrar, now.tech))
}

spec fn is_own(state: State, registrar: Registrar, role: ContactId?) -> Bool {
  id = role else return true
  state.contacts.row(id)?.sponsor == registrar
}

fn own_contact(state: State, registrar: Registrar, id: ContactId) -> ContactId {
  _ = contacts.find(state, registrar, id)
  id
}
