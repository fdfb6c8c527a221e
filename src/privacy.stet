// Proves that no read shows anything of a rival's wishes, coins or entry. Nothing calls this code.
// A new route that reads the towers needs a function here.
import error
import ./drawing_board
import ./frame { Mount }
import ./picture
import ./state { Entered, State }
import ./views

pub data Secrets { restorer: Text, wishes: List<Int>, coins: Size, entry: List<Entered> }

fn with_secrets(state: State, secrets: Secrets) -> State {
  var other = copy state
  _ = other.towers.update(secrets.restorer, tower => {
    tower.wishes = secrets.wishes
    tower.coins = secrets.coins
    tower.entry = secrets.entry
  })

  other
}

// A refusal could give a secret away too, so refusals are compared.
type Outcome<T> = replied(T) | refused(error.Error)

fn outcome<T>(reply: fn() -> T fails error.Error) -> Outcome<T> {
  :replied(reply() catch refusal { return :refused(refusal) })
}

// GET /towns/:id
pub fn town_keeps(secrets: Secrets, state: State, id: Str) -> ProofOnly<Bool> fails nothing {
  claim result

  other = with_secrets(state, secrets)
  (first, second) = (outcome(() => views.town(state, id)), outcome(() => views.town(other, id)))
  proof_only(identical(first, second))
}

// GET /tower
pub fn tower_keeps(secrets: Secrets, state: State, viewer: Str) -> ProofOnly<Bool> fails nothing {
  claim result

  if viewer == secrets.restorer { return proof_only(true) }
  other = with_secrets(state, secrets)
  first = outcome(() => views.tower(state, viewer))
  second = outcome(() => views.tower(other, viewer))
  proof_only(identical(first, second))
}

// GET /tower/picture
pub fn picture_keeps(secrets: Secrets, state: State, viewer: Str) -> ProofOnly<Bool> fails nothing {
  claim result

  if viewer == secrets.restorer { return proof_only(true) }
  other = with_secrets(state, secrets)
  first = outcome(() => picture.page_for(state, viewer))
  second = outcome(() => picture.page_for(other, viewer))
  proof_only(identical(first, second))
}

// POST /tower/trial
pub fn trial_keeps(secrets: Secrets, state: State, viewer: Str, mounts: [Mount]) -> ProofOnly<Bool>
    fails nothing {
  claim result

  if viewer == secrets.restorer { return proof_only(true) }
  other = with_secrets(state, secrets)
  first = outcome(() => drawing_board.run_trial(state, viewer, mounts))
  second = outcome(() => drawing_board.run_trial(other, viewer, mounts))
  proof_only(identical(first, second))
}

// POST /tower/entry/trial
pub fn entry_trial_keeps(
  secrets: Secrets,
  state: State,
  viewer: Str,
  mounts: [Mount],
) -> ProofOnly<Bool> fails nothing {
  claim result

  if viewer == secrets.restorer { return proof_only(true) }
  other = with_secrets(state, secrets)
  first = outcome(() => drawing_board.run_entry_trial(state, viewer, mounts))
  second = outcome(() => drawing_board.run_entry_trial(other, viewer, mounts))
  proof_only(identical(first, second))
}
