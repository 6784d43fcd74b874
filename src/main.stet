// Starts the server, which embeds the built page. Its settings are HOST, PORT, HOSTS, DATA,
// STET_BEHIND_PROXY, ADMIN_EMAIL, ADMIN_PASSWORD and those in mail_settings.stet.

import cores
import settings
import system
import server/backend
import server/built_page
import server/compression
import server/config
import server/earlier_pages
import server/http
import server/members
import server/private_rows
import server/saved_state
import ./access
import ./board
import ./labels
import ./my_parts
import ./orders
import ./people
import ./privacy
import ./rehearsals
import ./routes
import ./standings
import ./state { State, database }
import ./turns

// Whatever else is added, a singer's call can only read their own standing, answers, turns and
// slots. Each function that's listed here either takes `Staff`, or is in access.stet and reads for
// the user alone, or is the rules. Any code may call a listed function, so list no other kind.
claim never uses State.standing except [
  access.own_slots,
  access.own_standing,
  board.on_day,
  orders.move,
  orders.plan,
  orders.repair,
  standings.in_song,
  standings.of_singer,
  standings.repertoire,
  standings.set,
  turns.record,
  State.rules,
]

claim never uses State.standings_of except [people.list]

claim never uses State.attendance except [
  access.own_attendance,
  access.own_slots,
  board.on_day,
  board.earlier,
  orders.move,
  orders.plan,
  orders.repair,
  turns.record,
  State.rules,
]

claim never uses State.turns_of except [
  access.own_turns,
  board.on_day,
  orders.plan,
  orders.repair,
  standings.of_singer,
]

claim never uses State.turns_on except [board.on_day, orders.plan, orders.repair]

claim never uses State.days_sung except [
  access.own_slots,
  board.on_day,
  orders.move,
  orders.plan,
  orders.repair,
  State.rules,
]

claim never uses State.turn_count except [board.earlier, rehearsals.set_canceled]

claim never uses State.order_on except [
  access.own_slots,
  board.on_day,
  orders.move,
  orders.plan,
  orders.repair,
]

// A label may have an email address in it, so only these, which take `Staff`, may make one.
claim never uses labels.label except [
  board.on_day,
  orders.move,
  people.list,
  people.set_disabled,
  people.set_role,
  standings.in_song,
  standings.of_singer,
  turns.record,
]

// A standing only changes by a teacher's mark or a singer's request, so never by holding a part.
claim never uses State.set_standing except [standings.set, my_parts.ask, my_parts.withdraw]

// Slots never move by themselves.
claim never uses State.set_order except [orders.move, orders.plan, orders.repair]

// Only access.open_turn and the rules can look inside a saved turn.
claim never uses private_rows.read_as except [access.open_turn, State.rules]
claim never uses private_rows.Private.read_for_index except [state.TurnIndexes.add_keys]

// Only these two shut an account out or let it back in, and each keeps `has_left` in step with it.
claim never uses members.disable except [people.set_disabled]
claim never uses members.enable except [people.set_disabled]
claim never uses members.withdraw_invitation except [people.withdraw]
claim never uses members.remove_account except [members.withdraw_invitation]

fn main() {
  system.private_file_modes()  // so that this machine's other users can't read what it saves
  host = settings.host("HOST") else "127.0.0.1"
  port = settings.port("PORT") else 8080
  routes.config().validate(host)  // so that a bad setting stops it before it upgrades the data
  var page = built_page.load()
  with saved_state.Store = database.open(state.store_options) {
    // After a deploy, a returning visitor then downloads only what has changed in the scripts.
    earlier_pages.remember(edit page, database.upload_folder().path)
    people.add_first_teacher()

    // Up to four cores serve requests. They share what's provided above, and each has its own
    // copy of anything that's created inside this call (stet doc SERVICE.cores).
    cores.each(config.core_count(port), _ => {
      http.serve(
        host,
        port,
        routes.config(),
        routes.identify,
        backend.error_response,
        store: database.upkeep(),
        router => {
          routes.add(edit router)

          router.public_page("GET /*", page)
          router.health("/healthz", () => true)
        },
        order: compression.Gzipped(),
      )
    })
  }
}
