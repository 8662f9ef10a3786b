// Joining, signing in, and a user's own account.
import calls { Edit }
import error
import settings { Given }
import tzdata
import server/backend { Password, Session, User }
import ../share/roles { Role }
import ./access
import ./account_mail
import ./join_list { JoinList }
import ./state { database, DayEnd, Person, State }

pub type UserName = state.UserName

pub data Profile { name: UserName, role: Role, time_zone: Text, day_ends_at: DayEnd = 0 }

fn Profile.new(person: Person) -> Profile {
  Person { name, role, time_zone, day_ends_at, .. } = person
  Profile { name, role, time_zone, day_ends_at }
}

export query profile(user: User, db: State) -> Profile { Profile(access.own_profile(db, user)) }

export query my_email(user: User, db: State) -> Text { access.own_profile(db, user).email }

// This is for someone who picked the wrong role as they joined.
export query may_change_role(user: User, db: State) -> Bool { not db.is_role_in_use(user.id) }

export mutation update(user: User, edit db: State, change: Edit<Profile>) -> Profile {
  saved = access.own_profile(db, user)
  Profile { name, role, time_zone, day_ends_at } = change.over(Profile(saved))
  if role != saved.role and db.is_role_in_use(user.id) {
    fail calls.invalid("You can't change your role once you have tasks or a team.")
  }

  if tzdata.load(time_zone) is none { fail calls.invalid("That time zone isn't known here.") }
  db.people.put(user.id, Person { ..saved, name, role, time_zone, day_ends_at })
  Profile { name, role, time_zone, day_ends_at }
}

// The page calls this twice: the first call mails a code, and the second brings it. Without that, a
// stranger could take someone's address, and with it the invitations that are meant for them.
export mutation join(
  edit session: Session,
  profile: Profile,
  email: Text,
  password: Password,
  code: Text?,
) by anyone {
  safe to repeat

  account_mail.check_can_send()

  // A browser that names an unknown zone shouldn't stop someone from joining.
  time_zone: Text = if tzdata.load(profile.time_zone) is none { "UTC" } else { profile.time_zone }
  backend.sign_up_with_code(edit session, email, password, code, database, (draft, user) => {
    // This runs once the code has been checked, so only the address's owner is told.
    if not Given<JoinList>.get().allows(user.name) {
      fail error.bad_request("That address isn't on this site's list. Ask whoever runs this site.")
    }

    person = Person {
      name: profile.name,
      email: user.name.lower_ascii(),
      role: profile.role,
      time_zone,
      day_ends_at: profile.day_ends_at,
    }

    draft.state.people.insert(draft.tx.user_id, person)
  })
}

export mutation sign_in(edit session: Session, email: Text, password: Password) by anyone {
  safe to repeat

  backend.sign_in(edit session, email, password, database)
}

export mutation change_password(
  edit session: Session,
  user: User,
  old_password: Password,
  new_password: Password,
) {
  backend.change_password(edit session, user, old_password, new_password, database, (_, _) => {})
}
