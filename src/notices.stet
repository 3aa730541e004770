// Each registrar has a queue of notices about transfers. They're kept whether or not it has agreed
// to the feature, so that a later session can read them. dropping.stet says how notices beyond the
// quota go.
import server/store
import ./calendar { Day }
import ./dropping { Sweep }
import ./names { DomainName, Registrar }
import ./policy { Policy }
import ./registration { Registration }
import ./reply { Fields, Refusal }
import ./rights
import ./state { Notice, State, TransferEvent }

// ## A registrar's queue

type Notices = store.Table<(Registrar, Int), Notice>
type Dropped = store.Table<Registrar, Size>

// The notices that are waiting for a registrar, which are its rows but for the first `dropped`.
// Read the table through this, or a reply could show a notice that's gone.
type Queue { rows: read Notices, registrar: read Registrar, dropped: Size }

fn Queue.new(rows: Notices, dropped: Dropped, registrar: Registrar) -> Queue {
  Queue { rows, registrar, dropped: dropped.get(registrar) else 0 }
}

fn Queue.size(self) -> Int { @rows.count_under(@registrar) - @dropped }

fn Queue.has(self, id: Int) -> Bool {
  @rows.has((@registrar, id))
    and @rows.all().under(@registrar).before((@registrar, id)).count() >= @dropped
}

fn Queue.oldest(self) -> (Int, Notice)? {
  key = try @rows.all().under(@registrar).limit(@dropped + 1).keys().get(@dropped)
  (key.1, @rows.get(key) else panic("the table has just given its key"))
}

// How many rows are dropped once the queue is cut to the quota.
fn Queue.count_to_drop(self, policy: Policy) -> Size {
  dropping.count(@dropped, @rows.count_under(@registrar), policy)
}

// ## Posting

// `pending` is the name as it is while the transfer is pending.
pub fn about(name: DomainName, pending: Registration, event: TransferEvent, day: Day) -> Notice {
  Notice { day, name, event, losing: pending.sponsor, gaining: pending.asker() }
}

// Tells both sides what has happened.
pub fn post(edit state: State, policy: Policy, notice: Notice) {
  claim identical(queues_of(old state).after_posting(policy, notice), some(queues_of(state)))

  enqueue(edit state.notices, edit state.dropped_notices, edit state.last_notice_id, policy, notice)
}

fn enqueue(
  edit notices: Notices,
  edit dropped: Dropped,
  edit last_id: Int,
  policy: Policy,
  notice: Notice,
) {
  for registrar in [notice.losing, notice.gaining] {
    last_id += 1
    notices.insert((registrar, last_id), notice)

    // A registrar that never reads its notices mustn't hold up a transfer, so its oldest are
    // dropped.
    count = Queue(notices, dropped, registrar).count_to_drop(policy)
    save_and_sweep(edit notices, edit dropped, registrar, count, :paced(1))
  }
}

// Saves the count of the registrar's dropped notices, and sweeps their rows.
fn save_and_sweep(
  edit notices: Notices,
  edit dropped: Dropped,
  registrar: Registrar,
  count: Size,
  sweep: Sweep,
) {
  claim every key: (Registrar, Int) {
    key.0 == registrar or notices.row(key) == (old notices).row(key)
  }

  claim dropped.differs_only_at(old dropped, registrar)

  if count == 0 { return }
  swept = sweep.limit(count)
  for key in notices.all().under(registrar).limit(swept).keys() { notices.remove(key) }

  if swept < count { dropped.put(registrar, count - swept) } else { dropped.remove(registrar) }
}

// All that posting reads or changes. Proofs use it to say that two ways of posting agree.
pub data Queues { notices: Notices, dropped: Dropped, last_id: Int }

pub spec fn queues_of(state: State) -> Queues {
  Queues { notices: state.notices, dropped: state.dropped_notices, last_id: state.last_notice_id }
}

// To a proof, this is none if `enqueue` doesn't return.
pub fn Queues.after_posting(self, policy: Policy, notice: Notice) -> Queues? {
  var queues = copy self
  enqueue(edit queues.notices, edit queues.dropped, edit queues.last_id, policy, notice)
  queues
}

// ## POLL and ACK

pub fn describe_oldest(state: State, registrar: Registrar) -> Fields {
  queue = Queue(state.notices, state.dropped_notices, registrar)
  (id, notice) = queue.oldest() else return ["waiting 0"]
  [
    "waiting {queue.size()}",
    "notice {id}",
    "date {calendar.format(notice.day)}",
    "name {notice.name}",
    "transfer {notice.event.name}",
    "losing {notice.losing}",
    "gaining {notice.gaining}",
  ]
}

pub fn acknowledge(edit state: State, registrar: Registrar, id: Int) {
  claim rights.respects_queues(old state, state, registrar)

  queue = Queue(state.notices, state.dropped_notices, registrar)
  if not queue.has(id) { fail Refusal.no_notice }

  // POLL has to walk past any rows that are left, so they all go once the queue is being read.
  dropped = queue.dropped
  save_and_sweep(edit state.notices, edit state.dropped_notices, registrar, dropped, :all)
  state.notices.remove((registrar, id))
}
