// Starts the server, which embeds the built page. Its settings are HOST, PORT, HOSTS, DATA,
// STET_BEHIND_PROXY, ADMIN_EMAIL, ADMIN_PASSWORD and those in mail_settings.stet.

import cores
import settings
import system
import server/backend
import server/built_page
import server/compression
import server/config
import server/earlier_pages
import server/http
import server/members
import server/private_rows
import server/rules
import server/saved_state
import ./access
import ./matches
import ./pencil
import ./people
import ./playing
import ./routes
import ./secrecy
import ./state { database }

// Only these can look inside a saved game or someone's pencil marks.
claim never uses private_rows.read_as except [
  access.board,
  access.game_after,
  access.own_marks,
  state.State.rules,
]

// An index could look inside one too, and any code may search an index.
claim never uses private_rows.Private.read_for_index

// Only these exports use them. Before you add one here, give it a case in secrecy.stet.
claim never uses access.board except [
  matches.show,
  matches.mine,
  matches.under_way,
  matches.lately_ended,
  playing.place,
  playing.decline,
  playing.end_overdue,
]

claim never uses access.own_marks except [pencil.marks, pencil.set]

// `State.rules` can't see a request, so it's `playing.place` that's proved to save the move that
// was asked for. These leave no other way to come by a game with one more move in it.
claim never uses access.game_after except [playing.place]

claim never uses private_rows.Private.new except [
  access.game_after,
  access.stored_game,
  pencil.set,
  state.State.rules,
]

// A route that tried a move on a copy of the data, and then looked at the light, would give away
// the rival's angles. So no file's routes may do both. The first of these has to let off all of
// playing.stet, whose other exports have claims of their own.
claim never uses playing.place except [playing.add_routes]
claim never uses matches.view_of except [matches.add_routes]

// That's where it's proved that a host can't lock their rival out.
claim never uses members.disable except [people.set_disabled]

// These would lock a rival out too, and the last two would let a host sign in as them.
claim never uses members.end_sessions
claim never uses members.remove_account
claim never uses members.set_password
claim never uses members.set_name

// Demoting an admin has to delete some invitations. These are the ways to give a role that
// removed_admins.tests tries, so add any new one there.
claim never uses members.set_role except [people.set_role, people.Invitation.save]

fn main() {
  system.private_file_modes()  // so that this machine's other users can't read what it saves
  host = settings.host("HOST") else "127.0.0.1"
  port = settings.port("PORT") else 8080
  routes.config().validate(host)  // so that a bad setting stops it before it upgrades the data
  var page = built_page.load()
  with saved_state.Store = database.open(state.store_options) {
    // After a deploy, a returning visitor then downloads only what has changed in the scripts.
    earlier_pages.remember(edit page, database.upload_folder().path)
    people.add_first_admin()

    // This comes last, so that a slow start uses up none of the players' grace.
    database.change(rules.no_caller(), (db, tx) => db.note_start(tx.now))

    // Up to four cores serve requests. They share what's provided above, and each has its own
    // copy of anything that's created inside this call (stet doc SERVICE.cores).
    cores.each(config.core_count(port), _ => {
      http.serve(
        host,
        port,
        routes.config(),
        routes.identify,
        backend.error_response,
        store: database.upkeep(),
        router => {
          routes.add(edit router)

          router.public_page("GET /*", page)
          router.health("/healthz", () => true)
        },
        order: compression.Gzipped(),
      )
    })
  }
}
