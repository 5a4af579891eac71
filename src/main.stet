// A service that calibrates classifiers' scores. NOTES.md lists the rules that must always hold.
//
// What must never happen, and what stops it:
// - A map is wrong, or pooling loses a sample. See the claims in isotonic.stet and pooling.stet.
// - A fit misses or repeats a sample. `State.rules` keeps the counts right, by sample_rules.stet.
// - A reliability table miscounts. See the claims in reliability.stet.
// - Probabilities don't add up, or the remainder goes astray. See the claims in renormalize.stet.
// - A probability is under its floor, or a floor reorders classes. See renormalize.stet's claims.
// - A reply shows a floor that its probabilities don't have. See the claims in results.stet.
// - A floor is lost, or a ready model's latest fit lacks it. See fit_rules.stet.
// - A kept fit changes, or a dropped one stays. `State.rules` refuses that, by fit_rules.stet.
// - A pinned fit is dropped, or stops answering. See fit_rules.stet, and fit_numbers.stet's claims.
// - A withdrawn batch stays, or reaches a later fit. See sample_rules.stet and fit_rules.stet.
// - A refit is lost. refits.stet saves it as a job, in the change that asks for it.
// - A failing fit looks like a slow one. See failures.stet.
// - A huge refit holds up another team's. workers.stet does fits in pieces, which take turns.
// - A misplaced option is ignored. Every request goes through options.stet, which refuses it.
// - A team reads another's data. Rows are Private, and the claim below limits who can open them.
// - A team changes another's data. `State.rules` refuses that, by team_rules.stet.
// - A deleted model's samples stay. deletion_rules.stet keeps it listed until cleanup.stet is done.
// - Deleted samples pile up past the quota. sample_rules.stet makes an upload remove as many as it
//   adds.

import cores
import settings
import system
import server/auth
import server/config
import server/http
import server/members
import server/private_rows
import server/saved_state
import server/saved_state_disk
import server/work_queue
import ./access
import ./accounts
import ./batches
import ./cleanup
import ./failures { LastTries, LastTryByTeam }
import ./fits
import ./keys
import ./models
import ./options
import ./refits
import ./results
import ./state { database }
import ./workers { ClassPieces, TallyPieces }

// A stored row can only be opened for the team that owns it. That takes this claim and those in
// access.stet. It trusts sign-in, and doesn't follow what's been read.
claim never uses private_rows.read_as except [
  access.viewer_for,
  access.writer_for,
  access.fitter_for,
]

fn add_routes(edit router: http.Router<Text>) {
  accounts.add_routes(edit router)
  keys.add_routes(edit router)

  // These take a session ("_") or an API key.
  router.with(http.Options { caller_kinds: ["_", "key"] }, group => {
    models.add_routes(edit group)
    fits.add_routes(edit group)
    group.with(http.Options { cpu: 2s }, bulk => {
      batches.add_routes(edit bulk)
      results.add_routes(edit bulk)
    })
  })

  router.health("/healthz", () => true)
  refits.start(edit router)
  workers.start(edit router)
  cleanup.start(edit router)
}

fn sign_in(request: http.SignInRequest) -> auth.SignIn<Text> {
  members.identify_caller(request, database.members())
}

// A team's idempotency keys last a day. They're kept on disk, since State has tables there.
const store_options = saved_state.Options { max_idempotency_keys_per_caller: 1_000_000 }

// HOSTS lists the names that the server answers to, and DATA is the folder for its data.
fn main() {
  system.private_file_modes()  // so that this machine's other users can't read what it saves
  host = settings.host("HOST") else "127.0.0.1"
  port = settings.port("PORT") else 8080

  http_config = http.Config {
    max_body: options.usual_max_body,
    calls_per_tenant: 64,
    logged_params: ["id"],  // The log shows each write's :id, so it mustn't be a secret.
  }

  // Check the settings first, since opening the data may upgrade it, and that can't be undone.
  http_config.validate(host)
  with saved_state.Store = saved_state_disk.open(database, store_options),
      LastTries = LastTryByTeam(),
      ClassPieces = work_queue.new(workers.max_waiting),
      TallyPieces = work_queue.new(workers.max_waiting) {
    cores.each(config.core_count(port), _ => {
      http.serve(
        host,
        port,
        http_config,
        sign_in,
        http.coded_errors,
        add_routes,
        store: database.upkeep(),
        order: options.Strict {},
      )
    })
  }
}
