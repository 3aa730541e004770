// Each registrar has a queue of notices about transfers. They're kept whether or not it has agreed
// to the feature, so that a later session can read them.
import ./calendar { Day }
import ./names { DomainName, Registrar }
import ./policy { Policy }
import ./registration { Registration }
import ./reply { Fields, Refusal }
import ./state { Notice, State, TransferEvent }

// Tells both sides what has happened. `pending` is the name as it is while the transfer is pending.
pub fn post(
  edit state: State,
  policy: Policy,
  name: DomainName,
  pending: Registration,
  event: TransferEvent,
  day: Day,
) {
  gaining = pending.gaining else panic("a name in transfer has a gaining registrar")
  for registrar in [pending.sponsor, gaining] {
    state.last_notice_id += 1
    state.notices.insert((registrar, state.last_notice_id), Notice {
      day,
      name,
      event,
      losing: pending.sponsor,
      gaining,
    })

    // A registrar that never reads its notices mustn't hold up a transfer, so its oldest are
    // dropped.
    excess = state.notices.count_under(registrar) - policy.quota
    if excess > 0 {
      for key in state.notices.all().under(registrar).limit(excess).keys() {
        state.notices.remove(key)
      }
    }
  }
}

pub fn describe_oldest(state: State, registrar: Registrar) -> Fields {
  [((_, id), notice)] =
    state.notices.all().under(registrar).limit(1).to_list() else return ["waiting 0"]

  [
    "waiting {state.notices.count_under(registrar)}",
    "notice {id}",
    "date {calendar.format(notice.day)}",
    "name {notice.name}",
    "transfer {notice.event.name}",
    "losing {notice.losing}",
    "gaining {notice.gaining}",
  ]
}

pub fn acknowledge(edit state: State, registrar: Registrar, id: Int) {
  if not state.notices.has((registrar, id)) { fail Refusal.no_notice }
  state.notices.remove((registrar, id))
}
