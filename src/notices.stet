// Each registrar has a queue of notices about transfers. They're kept whether or not it has agreed
// to the feature, so that a later session can read them.
import server/store
import ./calendar { Day }
import ./names { DomainName, Registrar }
import ./policy { Policy }
import ./registration { Registration }
import ./reply { Fields, Refusal }
import ./state { Notice, State, TransferEvent }

// `pending` is the name as it is while the transfer is pending.
pub fn about(name: DomainName, pending: Registration, event: TransferEvent, day: Day) -> Notice {
  gaining = pending.gaining else panic("a name in transfer has a gaining registrar")
  Notice { day, name, event, losing: pending.sponsor, gaining }
}

// Tells both sides what has happened.
pub fn post(edit state: State, policy: Policy, notice: Notice) {
  claim identical(queues_of(old state).after_posting(policy, notice), some(queues_of(state)))

  enqueue(edit state.notices, edit state.last_notice_id, policy, notice)
}

type Notices = store.Table<(Registrar, Int), Notice>

fn enqueue(edit notices: Notices, edit last_id: Int, policy: Policy, notice: Notice) {
  for registrar in [notice.losing, notice.gaining] {
    last_id += 1
    notices.insert((registrar, last_id), notice)

    // A registrar that never reads its notices mustn't hold up a transfer, so its oldest are
    // dropped.
    excess = notices.count_under(registrar) - policy.quota
    if excess > 0 {
      for key in notices.all().under(registrar).limit(excess).keys() { notices.remove(key) }
    }
  }
}

// All that posting reads or changes. Proofs use it to say that two ways of posting agree.
pub data Queues { notices: Notices, last_id: Int }

pub spec fn queues_of(state: State) -> Queues {
  Queues { notices: state.notices, last_id: state.last_notice_id }
}

// To a proof, this is none if `enqueue` doesn't return.
pub fn Queues.after_posting(self, policy: Policy, notice: Notice) -> Queues? {
  var queues = copy self
  enqueue(edit queues.notices, edit queues.last_id, policy, notice)
  queues
}

pub fn describe_oldest(state: State, registrar: Registrar) -> Fields {
  [((_, id), notice)] =
    state.notices.all().under(registrar).limit(1).to_list() else return ["waiting 0"]

  [
    "waiting {state.notices.count_under(registrar)}",
    "notice {id}",
    "date {calendar.format(notice.day)}",
    "name {notice.name}",
    "transfer {notice.event.name}",
    "losing {notice.losing}",
    "gaining {notice.gaining}",
  ]
}

pub fn acknowledge(edit state: State, registrar: Registrar, id: Int) {
  if not state.notices.has((registrar, id)) { fail Refusal.no_notice }
  state.notices.remove((registrar, id))
}
