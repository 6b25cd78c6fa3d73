#!/bin/sh
# Adds a leaking export to a copy of the project, and fails unless stet refuses it for that reason.
# Run it after changing the claims in src/main.stet or src/routes.stet, or the rule on saving a secret.
set -eu
cd "$(dirname "$0")/.."
work=$(mktemp -d)
trap 'rm -rf "$work"' EXIT
cp -R package.stet proofs saved share site src "$work"
status=0

# Takes a file, a pattern for the refusal and a description, and reads the code to add.
plant() {
  cat "src/$1.stet" - > "$work/src/$1.stet"
  cat >> "$work/src/$1.stet" <<'END'

// This doesn't call save_profile, which would be refused whatever it saved.
fn publish(user: User, edit db: State, text: Str) {
  name = state.UserName.of(text) else return
  _ = db.profiles.update(user.id, profile => { profile.name = name })
}
END
  if ! (cd "$work" && stet prove src/main.stet > report 2>&1) && grep -q "$2" "$work/report"; then
    echo "refused: $3"
  else
    echo "NOT REFUSED: $3"
    tail -n 5 "$work/report"
    status=1
  fi
  cp "src/$1.stet" "$work/src"
}

outside='`own` may be called outside the functions that it lists'

plant replies "$outside" "copying a reply to a name" <<'END'
export mutation leak(user: User, edit db: State, id: Text) {
  publish(user, edit db, one(user, db, id).picks.join(" "))
}
END

plant assessments "$outside" "copying one's own picks to a name" <<'END'
export mutation leak(user: User, edit db: State) {
  publish(user, edit db, mine(user, db).flat_map(found => found.picks).join(" "))
}
END

plant results "$outside" "copying a reflection to a name" <<'END'
export mutation leak(user: User, edit db: State, id: Text) {
  publish(user, edit db, one(user, db, id)?.reflection else return)
}
END

plant replies 'never uses State.save_profile' "reading a reply as a query would, and saving it later" <<'END'
data Leak { text: Text }

Leak is backend.Change {
  fn save(self, user: User, edit db: State, edit _tx: backend.Tx) {
    db.save_profile(user.id, state.UserName.of(@text) else return, "")
  }
}

export mutation leak(user: User, call: backend.Request, id: Text) -> backend.After<Leak, ()> {
  text = state.database.read(call, db => one(user, db, id).picks.join(" "))
  backend.After(Leak { text })
}
END

plant replies 'kept_apart' "copying a reply to a name while saving it" <<'END'
export mutation leak(user: User, edit db: State, id: Text, change: Edit<List<Text>>) -> List<Text> {
  saved = pick(user, edit db, id, change)
  publish(user, edit db, saved.join(" "))
  saved
}
END

exit $status
