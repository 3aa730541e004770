// Posts the notices of the transfers that go ahead during a jump of the clock.
import ./calendar { Day }
import ./names { DomainName, Registrar }
import ./notices
import ./policy { Policy }
import ./state { Notice, State }

// A transfer that goes ahead because its time is up. They're ordered by day, and then by name.
pub data Approval { day: Day, name: DomainName, losing: Registrar, gaining: Registrar }

pub Approval is Ordered

fn Approval.as_notice(self) -> Notice {
  Notice { day: @day, name: @name, event: :approved, losing: @losing, gaining: @gaining }
}

// Returns the transfers that will have gone ahead by this day.
pub fn through(state: State, day: Day) -> List<Approval> {
  claim are_the_approvals(result, state, day)

  due = state.names_due(day)
  var approvals = List<Approval>()
  for done, (name, was) in due {
    invariant every approval in approvals { is_approval(approval, state, day) }
    invariant every i in 0..done {
      every approval: Approval {
        if approval.name == due[i].0 and is_approval(approval, state, day) {
          approvals.has(approval)
        }
      }
    }

    if was.stage is :transfer {
      approvals.push(Approval { day: was.ends, name, losing: was.sponsor, gaining: was.asker() })
    }
  }

  prove every approval: Approval {
    if is_approval(approval, state, day) { approvals.has(approval) }
  }

  // The index gives them in this order already, but the store's claims don't promise that of ties.
  approvals.sort()
  approvals.dedup()
  approvals
}

spec fn are_the_approvals(approvals: [Approval], state: State, day: Day) -> Bool {
  approvals.strictly_sorted((a, b) => a < b)
    and (every approval in approvals { is_approval(approval, state, day) })
    and every approval: Approval {
      if is_approval(approval, state, day) { approvals.has(approval) }
    }
}

pub spec fn is_approval(approval: Approval, state: State, day: Day) -> Bool {
  state.registrations.row(approval.name) is some(pending)
    and approval.day == pending.ends
    and approval.day <= day
    and approval.losing == pending.sponsor
    and pending.gaining == approval.gaining
}

pub fn post_all(edit state: State, policy: Policy, approvals: [Approval]) {
  claim identical(
    posted(notices.queues_of(old state), policy, approvals),
    some(notices.queues_of(state)),
  )

  for done, approval in approvals {
    invariant identical(
      posted(notices.queues_of(old state), policy, approvals[..done]),
      some(notices.queues_of(state)),
    )

    notices.post(edit state, policy, approval.as_notice())
  }
}

pub spec fn posted(
  start: notices.Queues,
  policy: Policy,
  approvals: [Approval],
) -> notices.Queues? {
  last = approvals.last() else return start
  earlier = try posted(start, policy, approvals[..approvals.size - 1])
  earlier.after_posting(policy, last.as_notice())
}
