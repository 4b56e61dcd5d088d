// Who is mailed about a change.
import server/members { Member }
import ./roles { Role }

spec fn can_act_as(person: Member, role: Role) -> Bool {
  not person.disabled and not person.invited and roles.with_rank(person.role) == role
}

fn with_role(everyone: [Member], role: Role) -> List<Member> {
  everyone.filter(it => not it.disabled and not it.invited and roles.with_rank(it.role) == role)
}

pub fn is_developer(people: [Member], id: Str) -> Bool {
  with_role(people, :developer).any(it => it.id == id)
}

// Returns the change's developer, or those who stand in if they've left or have another role.
fn looking_after(everyone: [Member], owner_id: Str) -> List<Member> {
  spec has_owner = any it in everyone { it.id == owner_id and can_act_as(it, :developer) }
  spec has_developer = any it in everyone { can_act_as(it, :developer) }
  claim every person in result {
    everyone.has(person) and not person.disabled and not person.invited
  }

  claim every person in everyone {
    result.has(person)
      == if has_developer {
        can_act_as(person, :developer) and (person.id == owner_id or not has_owner)
      } else {
        can_act_as(person, :manager)
      }
  }

  // The mail reaches someone who can move the change, or failing that, who can invite them.
  claim if has_developer {
    any it in result { can_act_as(it, :developer) }
  }

  claim if everyone.any(it => can_act_as(it, :manager)) { not result.is_empty() }

  developers = with_role(everyone, :developer)
  if developers.is_empty() { return with_role(everyone, :manager) }
  if is_developer(everyone, owner_id) {
    developers.filter(it => it.id == owner_id)
  } else {
    developers
  }
}

pub type News = run_landed | running_late

// The supervisors hear that a change is late, since they'd otherwise start a line on it.
pub fn of(news: News, everyone: [Member], owner_id: Str) -> List<Member> {
  claim every person in result { not person.disabled and not person.invited }
  claim every person in everyone {
    result.has(person)
      == (looking_after(everyone, owner_id).has(person)
        or (news is :running_late and can_act_as(person, :supervisor)))
  }

  people = looking_after(everyone, owner_id)
  if news is :running_late { people + with_role(everyone, :supervisor) } else { people }
}
