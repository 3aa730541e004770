// Each registrar has a queue of notices about transfers. They're kept whether or not it has agreed
// to the feature, so that a later session can read them.
//
// A lower quota can drop millions of notices on one day, which is more rows than one change can
// remove. So a notice is dropped by counting it in `dropped_notices`, and its row may go later.
import server/store
import ./calendar { Day }
import ./names { DomainName, Registrar }
import ./policy { Policy }
import ./registration { Registration }
import ./reply { Fields, Refusal }
import ./rights
import ./state { Notice, State, TransferEvent }

// `pending` is the name as it is while the transfer is pending.
pub fn about(name: DomainName, pending: Registration, event: TransferEvent, day: Day) -> Notice {
  gaining = pending.gaining else panic("a name in transfer has a gaining registrar")
  Notice { day, name, event, losing: pending.sponsor, gaining }
}

// Tells both sides what has happened.
pub fn post(edit state: State, policy: Policy, notice: Notice) {
  claim identical(queues_of(old state).after_posting(policy, notice), some(queues_of(state)))

  enqueue(edit state.notices, edit state.dropped_notices, edit state.last_notice_id, policy, notice)
}

type Notices = store.Table<(Registrar, Int), Notice>
type Dropped = store.Table<Registrar, Size>

fn enqueue(
  edit notices: Notices,
  edit dropped: Dropped,
  edit last_id: Int,
  policy: Policy,
  notice: Notice,
) {
  for registrar in [notice.losing, notice.gaining] {
    last_id += 1
    notices.insert((registrar, last_id), notice)

    // A registrar that never reads its notices mustn't hold up a transfer, so its oldest are
    // dropped. Removing two rows for each new one clears a backlog in time.
    excess = max(dropped.get(registrar) else 0, notices.count_under(registrar) - policy.quota)
    drop_oldest(edit notices, edit dropped, registrar, excess, max_removed: 2)
  }
}

// Drops the notices in the registrar's first `count` rows, and removes those rows, up to a limit.
fn drop_oldest(
  edit notices: Notices,
  edit dropped: Dropped,
  registrar: Registrar,
  count: Size,
  max_removed: Size,
) {
  claim every key: (Registrar, Int) {
    key.0 == registrar or notices.row(key) == (old notices).row(key)
  }

  claim dropped.differs_only_at(old dropped, registrar)

  if count == 0 { return }
  removed = min(count, max_removed)
  for key in notices.all().under(registrar).limit(removed).keys() { notices.remove(key) }

  if removed < count { dropped.put(registrar, count - removed) } else { dropped.remove(registrar) }
}

// All that posting reads or changes. Proofs use it to say that two ways of posting agree.
pub data Queues { notices: Notices, dropped: Dropped, last_id: Int }

pub spec fn queues_of(state: State) -> Queues {
  Queues { notices: state.notices, dropped: state.dropped_notices, last_id: state.last_notice_id }
}

// To a proof, this is none if `enqueue` doesn't return.
pub fn Queues.after_posting(self, policy: Policy, notice: Notice) -> Queues? {
  var queues = copy self
  enqueue(edit queues.notices, edit queues.dropped, edit queues.last_id, policy, notice)
  queues
}

pub fn describe_oldest(state: State, registrar: Registrar) -> Fields {
  dropped = state.dropped_notices.get(registrar) else 0
  keys = state.notices.all().under(registrar).limit(dropped + 1).keys()
  (_, id) = keys.get(dropped) else return ["waiting 0"]
  notice = state.notices.get((registrar, id)) else panic("the table has just given its key")
  [
    "waiting {state.notices.count_under(registrar) - dropped}",
    "notice {id}",
    "date {calendar.format(notice.day)}",
    "name {notice.name}",
    "transfer {notice.event.name}",
    "losing {notice.losing}",
    "gaining {notice.gaining}",
  ]
}

pub fn acknowledge(edit state: State, registrar: Registrar, id: Int) {
  claim rights.respects_queues(old state, state, registrar)

  dropped = state.dropped_notices.get(registrar) else 0
  position = state.notices.all().under(registrar).before((registrar, id)).count()
  if not state.notices.has((registrar, id)) or position < dropped { fail Refusal.no_notice }

  // POLL has to walk past any rows that are left, so they all go once the queue is being read.
  drop_oldest(
    edit state.notices,
    edit state.dropped_notices,
    registrar,
    dropped,
    max_removed: dropped,
  )
  state.notices.remove((registrar, id))
}
