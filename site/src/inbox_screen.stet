// The requests that wait for a manager, with the record of all the others on a second tab.
import avatar { Avatar }
import calls
import icons { Icon }
import widgets/tabs
import widgets/toasts
import ../../share/wording
import ../../src/decisions
import ../../src/inbox { Item }
import ./gap_warning { GapWarning }
import ./layout { Shell }
import ./record_table { RecordTable }
import ./request_parts { Problems, RelianceWarnings, RivalWarning }

type Tab = waiting | record

view InboxScreen(edit show: Tab = :waiting) at "/requests" in Shell {
  live waiting = await Server.inbox.waiting()
  live gaps = await Server.inbox.gaps()

  <title>"Requests"</title>
  <h1>"Requests"</h1>
  <GapWarning gaps={@gaps}/>
  <div>
    <tabs.Tabs
      id="requests"
      aria-label="Requests"
      items={Tab.all}
      selected={@show}
      on.select={@show = value}
    >
      view label(tab) {
        if tab is :waiting { "To answer" } else { "All requests" }
      }
    </tabs.Tabs>
    <tabs.Panel id="requests">
      match @show {
        :waiting => <WaitingList waiting={@waiting}/>
        :record => <RecordTable/>
      }
    </tabs.Panel>
  </div>
}

view WaitingList(waiting: [Item]) {
  if waiting.is_empty() {
    <div class="empty">
      <Icon name={icons.inbox}/>
      <h2>"Nothing to answer"</h2>
      <p>"New requests will appear here, with the soonest first."</p>
    </div>
  }
  <ul class="inbox">
    for item in waiting key item.summary.id { <WaitingRow item={item}/> }
  </ul>
}

view WaitingRow(item: Item) {
  live summary = item.summary
  live decision = calls.deciding_on(@summary.terms)
  live subject = "{@summary.name}, {wording.period(@summary.terms.period)}"

  fn approve() {
    name = copy @summary.name
    await Server.decisions.approve(@decision.seen)
    toasts.show("{name}'s leave is approved.", kind: :success)
  }

  <li>
    <div class="person">
      <Avatar name={@summary.name}/>
      <div>
        <strong>{@summary.name}</strong>
        <span class="email" id="email-{@summary.id}">{item.email}</span>
        <small>"{wording.period(@summary.terms.period)} · {wording.days(@summary.cost)}"</small>
      </div>
    </div>
    <div class="findings">
      if @summary.problems.is_empty() {
        <p class="finding success">
          <Icon name={icons.circle_check}/>"Every team keeps its minimum."
        </p>
      }
      <Problems problems={@summary.problems}/>
      <RelianceWarnings reliances={item.reliances}/>
      for rival in item.rivals { <RivalWarning rival={rival}/> }
      if item.more_rivals > 0 {
        <p class="muted">
          "The same goes for {item.more_rivals.with_noun("more request", "more requests")}."
        </p>
      }
      if @summary.note != "" { <q class="muted">{@summary.note}</q> }
    </div>
    <div class="row">
      <a
        class="button"
        href="/requests/{@summary.id}"
        aria-label="Review {@subject}"
        aria-describedby="email-{@summary.id}"
      >
        "Review"
      </a>
      <button
        aria-label="Approve {@subject}"
        aria-describedby="email-{@summary.id}"
        disabled={not @summary.problems.is_empty()}
        on.click={await approve()}
      >
        <Icon name={icons.check}/>"Approve"
      </button>
    </div>
  </li>
}
