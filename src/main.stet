// Starts the server, which embeds the built page. Its settings are HOST, PORT, HOSTS, DATA,
// STET_BEHIND_PROXY, ADMIN_EMAIL, ADMIN_PASSWORD and those in mail_settings.stet.

import cores
import settings
import system
import server/backend
import server/built_page
import server/compression
import server/config
import server/earlier_pages
import server/http
import server/private_rows
import server/saved_state
import ./access
import ./chart
import ./decisions
import ./directory
import ./guarantees  // so that they're proved
import ./inbox
import ./notices
import ./people
import ./planner
import ./privacy  // so that it's proved
import ./requests
import ./review
import ./routes
import ./state { database }
import ./summaries
import ./teams
import ./workplace

// Only `access.open` and the rules can look inside a private row. This doesn't cover a copy of one.
claim never uses private_rows.read_as except [
  access.open,
  state.State.rules,
  state.State.invariants,
]

// privacy.stet proves that the first three tell an employee nothing of a colleague's requests. The
// fourth only decides who gets mail. List an export here only if it takes `Staff`.
claim never uses state.State.request_rows except [
  access.find_request,
  access.open_requests,
  access.requests_of,
  access.may_hear_of,
  inbox.count,
  inbox.record,
  workplace.set_time_zone,
  state.State.rules,
  state.State.invariants,
]

claim never uses access.may_hear_of except [notices.send_all]
claim never uses state.State.take_oldest_notice except [notices.queue_next]

// Someone's leave tells what they've used, so the same goes for that.
claim never uses state.State.leave_of except [
  access.all_leave,
  access.days_off,
  people.assert_has_no_leave,  // which returns nothing
  state.State.rules,
  state.State.invariants,
]

claim never uses state.State.schedule_of except [
  access.weeks_worked,
  access.whole_calendar,
  state.State.rules,
]

// `days_off` trusts the date that it's given, so an export could use it to look back. List one here
// only if it takes `Staff`, or has a proof in privacy.stet.
claim never uses access.days_off except [
  chart.weeks,
  decisions.approve,
  decisions.put_back,
  inbox.gaps,
  inbox.waiting,
  planner.marked_days,
  planner.try_dates,
  requests.ask,
  requests.move_to,
  review.show,
  review.show_to_manager,
  summaries.mine,
]

// The same goes for this. Both of these use `days_off` too, so that list covers them.
claim never uses access.weeks_worked except [access.worker, review.has_cover]

// This has everyone's address, so list an export here only if it takes `Staff`.
claim never uses directory.load except [
  inbox.record,
  inbox.waiting,
  people.list,
  review.show_to_manager,
  teams.overview,
]

claim never uses state.State.all_leave_changes except [state.State.rules, state.State.invariants]
claim never uses state.State.all_schedule_changes except [state.State.rules]
claim never uses state.State.people_with_leave except [state.State.invariants]

fn main() {
  system.private_file_modes()  // so that this machine's other users can't read what it saves
  host = settings.host("HOST") else "127.0.0.1"
  port = settings.port("PORT") else 8080
  routes.config().validate(host)  // so that a bad setting stops it before it upgrades the data
  var page = built_page.load()
  with saved_state.Store = database.open(state.store_options) {
    // After a deploy, a returning visitor then downloads only what has changed in the scripts.
    earlier_pages.remember(edit page, database.upload_folder().path)
    people.add_first_manager()
    notices.line_up_earlier_notices()

    // Up to four cores serve requests. They share what's provided above, and each has its own
    // copy of anything that's created inside this call (stet doc SERVICE.cores).
    cores.each(config.core_count(port), _ => {
      http.serve(
        host,
        port,
        routes.config(),
        routes.identify,
        backend.error_response,
        store: database.upkeep(),
        router => {
          routes.add(edit router)

          router.public_page("GET /*", page)
          router.health("/healthz", () => true)
        },
        order: compression.Gzipped(),
      )
    })
  }
}
