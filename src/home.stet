// What the first screen shows.
import server/backend { User }
import ./access
import ./state { State }

pub data TaughtClass { key id: Text, name: Text }
pub data Home { may_teach: Bool, taught: List<TaughtClass> }

export query show(user: User, db: State) -> Home {
  Home {
    may_teach: access.may_teach(user),
    taught: access.taught_classes(db, user)
      .map(((id, classroom)) => TaughtClass { id, name: classroom.name }),
  }
}
