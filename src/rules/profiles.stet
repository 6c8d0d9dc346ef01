// Who may change a profile, and how.
part of rules

pub fn profiles_are_own(user: Str, role: Int, before: State, after: State) -> Bool {
  after.profiles.all_changes(before.profiles, (id, _, _) => id == user) or role >= Role.staff.rank()
}

// Invitations go by this address.
pub fn address_stays(before: State, after: State) -> Bool {
  after.profiles.all_changes(before.profiles, (_, was, now) => {
    was is none or now is none or now?.email == was?.email
  })
}
