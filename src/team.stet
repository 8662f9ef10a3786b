// An employee's team. She invites a coach and a supervisor by their email addresses, they accept or
// decline, and either side can end it.
import calls { Seen }
import server/account as logins
import server/backend { User }
import ../share/roles { Seat }
import ./access { Employee, Invitation }
import ./state { Holder, State }

// ## Her side

pub type Occupant = nobody | invited(email: Text) | joined(name: Text, email: Text)
pub data Place { key seat: Seat, occupant: Occupant }

fn place(db: State, me: Employee, seat: Seat) -> Place {
  occupant: Occupant = match me.team(db).holder(seat) {
    :nobody => :nobody
    :invited(address) => :invited(address)
    :joined(_) => {
      person = me.teammate(db, seat) else panic("only someone with a profile can accept")
      :joined(person.name, person.email)
    }
  }

  Place { seat, occupant }
}

export query places(user: User, db: State) -> List<Place> {
  me = access.as_employee(db, user)
  Seat.all.map(seat => place(db, me, seat))
}

// This works whether or not the address has an account, so it can't be used to look for users.
export mutation invite(user: User, edit db: State, seat: Seat, email: Text) {
  me = access.as_employee(db, user)
  address = email.trim().lower_ascii()

  // Joining uses the same test, so anyone who can have an account can be invited.
  if not logins.is_email(address) {
    fail calls.invalid("Enter an email address, such as ann@example.com.", field: "email")
  }

  if me.team(db).holder(seat) != :nobody {
    fail calls.invalid("You have already chosen a {seat.noun}. Remove them first.")
  }

  if address == access.own_profile(db, user).email {
    fail calls.invalid("That is your own address.", field: "email")
  }

  for other in Seat.all {
    if place(db, me, other).occupant is :invited(taken) | :joined(_, taken) and taken == address {
      fail calls.invalid("That is your {other.noun}. One person can't be both.", field: "email")
    }
  }

  set_holder(edit db, me.id, seat, :invited(address))
}

// Withdraws an invitation, or takes someone off her team.
export mutation remove(user: User, edit db: State, seen: Seen<Place>) {
  me = access.as_employee(db, user)
  seen.check_unchanged(place(db, me, seen.value.seat))
  set_holder(edit db, me.id, seen.value.seat, :nobody)
}

// ## Their side

export query invitations(user: User, db: State) -> List<Invitation> { access.invitations(db, user) }

export mutation respond(user: User, edit db: State, employee_id: Text, seat: Seat, accepts: Bool) {
  access.check_invited(db, user, employee_id, seat)
  if accepts and access.own_profile(db, user).role != seat.role {
    fail calls.forbidden("This invitation is for a {seat.noun}, and your account isn't one.")
  }

  set_holder(edit db, employee_id, seat, if accepts { :joined(user.id) } else { :nobody })
}

export mutation leave(user: User, edit db: State, employee_id: Text) {
  set_holder(edit db, employee_id, access.seat_held(db, user, employee_id), :nobody)
}

fn set_holder(edit db: State, employee_id: Str, seat: Seat, holder: Holder) {
  db.teams.put(employee_id, db.team_of(employee_id).with_holder(seat, holder))
}
