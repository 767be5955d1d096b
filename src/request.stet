// A request for leave, as it's saved.
import time { Date }
import server/private_rows { Private }
import server/store
import ../share/periods { Period }

pub type Note = Text where it.char_count() <= 500, "Keep the note to 500 characters."

// A request is withdrawn while it waits, and canceled after it's been approved.
pub type Status = waiting | approved | declined | withdrawn | canceled

// Who gave a request a status, when, and what they said.
pub data Step { status: Status, by: Text, at: Moment, note: Note }

// The first of the `steps` is the asking, and any other that leaves it waiting is a move. One that
// approves it after a canceling puts it back.
pub data Request { period: Period, status: Status = :waiting, steps: List<Step> = [] }

// Once its first day has passed, a request that nobody answered has expired.
pub fn Request.is_open(self, today: Date) -> Bool { @status is :waiting and today <= @period.first }

pub fn Request.is_future_leave(self, today: Date) -> Bool {
  @status is :approved and today < @period.first
}

pub fn Request.last_canceling(self) -> Step? { @steps.last_where(step => step.status is :canceled) }

pub fn Request.puttings_back(self) -> List<Step> {
  canceled_at = @steps.find_where(step => step.status is :canceled) else return []
  @steps[canceled_at..].filter(step => step.status is :approved)
}

pub const days_to_put_back = 7

pub fn Request.is_recently_canceled(self, now: Moment) -> Bool {
  @status is :canceled
    and @last_canceling() is some(step)
    and now < step.at + 24h * days_to_put_back
}

// Whether a manager has declined or canceled this. Steps can share a moment, and then their order
// isn't known, so one that was taken just at `since` counts.
pub fn Request.is_turned_down_since(self, owner: Str, since: Moment) -> Bool {
  @steps.any(step => {
    step.at >= since
      and (step.status is :declined or (step.status is :canceled and step.by != owner))
  })
}

// Putting back one's own leave counts as asking for it.
pub fn Request.times_asked_since(self, owner: Str, since: Moment) -> Int {
  @steps.count(step => step.status is :waiting and step.at > since)
    + @puttings_back().count(step => step.by == owner and step.at > since)
}

pub fn Request.latest_note(self) -> Text {
  @steps.last_where(step => not step.note.is_blank())?.note else ""
}

pub data RequestIndexes {
  owner: store.Index<Text>,
  year: store.Index<Int>,
  waiting: store.Index<Date>,  // by first day
}

pub RequestIndexes is store.Indexes<Text, Private<Request>> {
  fn add_keys(edit self, _id: Text, stored: Private<Request>) {
    Request { period, status, .. } = stored.read_for_index(@year)
    @owner.add(stored.owner)
    @year.add(period.first.year)
    if period.last.year != period.first.year { @year.add(period.last.year) }
    if status is :waiting { @waiting.add(period.first) }
  }
}
